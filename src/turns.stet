// A deadline for each position in a list, and which of them is first. Of equal deadlines, that's
// the one that was due soonest, and then the one that was set first.
//
// One write may move every observer's turn, so moving many at once has to be cheap. That rules out
// `Timers`, which looks up and sorts each one.

// `due` is before `deadline` if the turn has been put off.
pub data Turn { deadline: MonotonicTime, due: MonotonicTime }

// The deadline, when the turn was due, and a number that breaks ties.
type Place = (MonotonicTime, MonotonicTime, Int)

// A place, and the position that has it.
type Leader = (Place, Int)

// About how many levels the tree has, when the roster is full.
const depth = 16

// The positions form a tree, in which `at` is above `2 * at + 1` and `2 * at + 2`. Each has a
// leader, which is the first of itself and all those below it.
pub type Turns { places: List<Place> = [], leaders: List<Leader> = [], times_set: Int = 0 }
  claim is_in_order_but(@places, @leaders, none)

spec fn is_in_order_but(places: [Place], leaders: [Leader], stale: Int?) -> Bool {
  leaders.size == places.size
    and every at in 0..places.size { stale == at or leaders[at] == leader_at(places, leaders, at) }
}

fn leader_at(places: [Place], leaders: [Leader], at: Int) -> Leader {
  proved require 0 <= at < places.size and leaders.size == places.size

  var leader = (places[at], at)
  if leaders.get(2 * at + 1) is some(left) and left.0 < leader.0 { leader = left }
  if leaders.get(2 * at + 2) is some(right) and right.0 < leader.0 { leader = right }
  leader
}

// Works out the leaders again, from `stale` up to the top.
fn mend(places: [Place], edit leaders: [Leader], stale: Int) {
  proved require 0 <= stale < places.size and is_in_order_but(places, leaders, stale)
  claim is_in_order_but(places, leaders, none)

  var at = stale
  loop {
    invariant 0 <= at < places.size and is_in_order_but(places, leaders, at)

    leaders[at] = leader_at(places, leaders, at)
    if at == 0 { return }
    at = (at - 1) / 2
  }
}

// Returns false if the turn stays the same, so that it keeps its place among its equals.
fn move(edit place: Place, to: Turn, edit times_set: Int) -> ignorable Bool {
  if place.0 == to.deadline and place.1 == to.due { return false }
  times_set += 1
  place = (to.deadline, to.due, times_set)
  true
}

pub fn Turns.new() -> Turns { Turns {} }

pub spec fn Turns.size(self) -> Int { @places.size }

pub spec fn Turns.deadline_at(self, at: Int) -> MonotonicTime? { (try @places.get(at)).0 }

pub fn Turns.push(edit self, turn: Turn) {
  claim @size() == (old self).size() + 1 and @deadline_at((old self).size()) == turn.deadline
  claim every at in 0..(old self).size() { @deadline_at(at) == (old self).deadline_at(at) }

  at = @places.size
  @times_set += 1
  @places.push((turn.deadline, turn.due, @times_set))
  @leaders.push((@places[at], at))
  if at > 0 { mend(@places, edit @leaders, (at - 1) / 2) }
}

// The last turn moves into the gap, as a Map's last entry does.
pub fn Turns.swap_remove(edit self, gap: Int) {
  proved require 0 <= gap < @size()
  claim @size() == (old self).size() - 1
  claim every at in 0..@size() {
    @deadline_at(at) == (old self).deadline_at(if at == gap { @size() } else { at })
  }

  last = @places.pop() else never
  @leaders.truncate(@places.size)
  if @places.size > 0 { mend(@places, edit @leaders, (@places.size - 1) / 2) }
  if gap == @places.size { return }
  @places[gap] = last
  mend(@places, edit @leaders, gap)
}

pub fn Turns.set(edit self, at: Int, turn: Turn) {
  proved require 0 <= at < @size()
  claim @size() == (old self).size() and @deadline_at(at) == turn.deadline
  claim every other in 0..@size() {
    other == at or @deadline_at(other) == (old self).deadline_at(other)
  }

  if move(edit @places[at], turn, edit @times_set) { mend(@places, edit @leaders, at) }
}

// If there are many, one pass over the whole tree is quicker than a climb from each.
pub fn Turns.set_all(edit self, turns: [(Int, Turn)]) {
  proved require every pair in turns { 0 <= pair.0 < @size() }
  claim @size() == (old self).size()
  claim every at in 0..@size() {
    (any pair in turns { pair.0 == at and @deadline_at(at) == pair.1.deadline })
      or (@deadline_at(at) == (old self).deadline_at(at) and every pair in turns { pair.0 != at })
  }

  if turns.size < @places.size / depth {
    for (at, turn) in turns { @set(at, turn) }
    return
  }

  for (at, turn) in turns { move(edit @places[at], turn, edit @times_set) }
  for at in reverse 0..@places.size { @leaders[at] = leader_at(@places, @leaders, at) }
}

pub fn Turns.next_deadline(self) -> MonotonicTime? {
  claim every at in 0..@size() {
    result is some(next) and @deadline_at(at) is some(deadline) and next <= deadline
  }

  prove every at in 0..@size() { @leaders[0].0.0 <= @places[at].0 } by { top_is_first(self, at) }
  (try @leaders.first()).0.0
}

// The turn keeps its place until it's set again or removed.
pub fn Turns.first_due(self, now: MonotonicTime) -> Int? {
  claim (result is not none) == (@next_deadline() is some(next) and next <= now)
  claim if result is some(at) { 0 <= at < @size() and @deadline_at(at) == @next_deadline() }

  (place, at) = try @leaders.first()
  proof leader_has_its_place(self, 0)
  if place.0 <= now { at } else { none }
}

proof fn top_is_first(turns: Turns, at: Int) {
  require 0 <= at < turns.size()
  decreases at
  claim turns.leaders[0].0.0 <= turns.leaders[at].0.0 <= turns.places[at].0

  if at > 0 { top_is_first(turns, (at - 1) / 2) }
}

proof fn leader_has_its_place(turns: Turns, at: Int) {
  require 0 <= at < turns.size()
  decreases turns.size() - at
  claim turns.places.get(turns.leaders[at].1) == turns.leaders[at].0

  if 2 * at + 1 < turns.size() { leader_has_its_place(turns, 2 * at + 1) }
  if 2 * at + 2 < turns.size() { leader_has_its_place(turns, 2 * at + 2) }
}
