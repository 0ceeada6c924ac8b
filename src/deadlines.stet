// A deadline for each position in a list, and which of them is first. Of equal deadlines, that's
// the one that was due soonest, and then the one that was set first.
//
// One write may move every observer's deadline, so moving many at once has to be cheap. That rules
// out a sorted map, which looks up and sorts each one.

// `due` is before `at` if the deadline has been put off.
pub data Deadline { at: MonotonicTime, due: MonotonicTime }

// Places are ordered by their fields, from first to last.
data Place { deadline: MonotonicTime, due: MonotonicTime, tie_breaker: Int }
Place is Ordered

data Leader { place: Place, position: Int }

// About how many levels the tree has, with a deadline for each of 50,000 observers.
const depth = 16

// The positions form a tree, in which `position` is above `2 * position + 1` and
// `2 * position + 2`. Each has a leader, which is the first of itself and all those below it.
pub type Deadlines { places: List<Place> = [], leaders: List<Leader> = [], times_set: Int = 0 }
  claim is_in_order_but(@places, @leaders, none)

spec fn is_in_order_but(places: [Place], leaders: [Leader], stale: Int?) -> Bool {
  leaders.size == places.size and every position in 0..places.size {
    stale == position or leaders[position] == leader_at(places, leaders, position)
  }
}

fn leader_at(places: [Place], leaders: [Leader], position: Int) -> Leader {
  proved require 0 <= position < places.size and leaders.size == places.size

  var leader = Leader { place: places[position], position }
  if leaders.get(2 * position + 1) is some(left) and left.place < leader.place { leader = left }
  if leaders.get(2 * position + 2) is some(right) and right.place < leader.place { leader = right }
  leader
}

// Works out the leaders again, from `stale` up to the top.
fn mend(places: [Place], edit leaders: [Leader], stale: Int) {
  proved require 0 <= stale < places.size and is_in_order_but(places, leaders, stale)
  claim is_in_order_but(places, leaders, none)

  var position = stale
  loop {
    invariant 0 <= position < places.size and is_in_order_but(places, leaders, position)

    leaders[position] = leader_at(places, leaders, position)
    if position == 0 { return }
    position = (position - 1) / 2
  }
}

// Returns false if the deadline stays the same, so that it keeps its place among its equals.
fn move(edit place: Place, to: Deadline, edit times_set: Int) -> ignorable Bool {
  if place.deadline == to.at and place.due == to.due { return false }
  times_set += 1
  place = Place { deadline: to.at, due: to.due, tie_breaker: times_set }
  true
}

pub fn Deadlines.new() -> Deadlines { Deadlines {} }

pub spec fn Deadlines.size(self) -> Int { @places.size }

pub spec fn Deadlines.time_of(self, position: Int) -> MonotonicTime? {
  @places.get(position)?.deadline
}

pub fn Deadlines.push(edit self, deadline: Deadline) {
  claim @size() == (old self).size() + 1 and @time_of((old self).size()) == deadline.at
  claim every position in 0..(old self).size() {
    @time_of(position) == (old self).time_of(position)
  }

  position = @places.size
  @times_set += 1
  @places.push(Place { deadline: deadline.at, due: deadline.due, tie_breaker: @times_set })
  @leaders.push(Leader { place: @places[position], position })
  if position > 0 { mend(@places, edit @leaders, (position - 1) / 2) }
}

// The last deadline moves into the gap, as a Map's last entry does.
pub fn Deadlines.swap_remove(edit self, gap: Int) {
  proved require 0 <= gap < @size()
  claim @size() == (old self).size() - 1
  claim every position in 0..@size() {
    @time_of(position) == (old self).time_of(if position == gap { @size() } else { position })
  }

  last = @places.pop() else never
  @leaders.truncate(@places.size)
  if @places.size > 0 { mend(@places, edit @leaders, (@places.size - 1) / 2) }
  if gap == @places.size { return }
  @places[gap] = last
  mend(@places, edit @leaders, gap)
}

pub fn Deadlines.set(edit self, position: Int, deadline: Deadline) {
  proved require 0 <= position < @size()
  claim @size() == (old self).size() and @time_of(position) == deadline.at
  claim every other in 0..@size() {
    other == position or @time_of(other) == (old self).time_of(other)
  }

  if move(edit @places[position], deadline, edit @times_set) {
    mend(@places, edit @leaders, position)
  }
}

// If there are many, one pass over the whole tree is quicker than a climb from each.
pub fn Deadlines.set_all(edit self, changes: [(Int, Deadline)]) {
  proved require every pair in changes { 0 <= pair.0 < @size() }
  claim @size() == (old self).size()
  claim every position in 0..@size() {
    (any pair in changes { pair.0 == position and @time_of(position) == pair.1.at })
      or (@time_of(position) == (old self).time_of(position)
        and every pair in changes { pair.0 != position })
  }

  if changes.size < @places.size / depth {
    for (position, deadline) in changes { @set(position, deadline) }
    return
  }

  for (position, deadline) in changes { move(edit @places[position], deadline, edit @times_set) }
  for position in reverse 0..@places.size {
    @leaders[position] = leader_at(@places, @leaders, position)
  }
}

pub fn Deadlines.next_deadline(self) -> MonotonicTime? {
  claim every position in 0..@size() {
    result is some(next) and @time_of(position) is some(deadline) and next <= deadline
  }

  prove every position in 0..@size() {
    @leaders[0].place.deadline <= @places[position].deadline
  } by {
    top_is_first(self, position)
  }

  @leaders.first()?.place.deadline
}

// The deadline keeps its place until it's set again or removed.
pub fn Deadlines.first_due(self, now: MonotonicTime) -> Int? {
  claim (result is not none) == (@next_deadline() is some(next) and next <= now)
  claim if result is some(position) {
    0 <= position < @size() and @time_of(position) == @next_deadline()
  }

  first = try @leaders.first()
  proof leader_has_its_place(self, 0)
  if first.place.deadline <= now { first.position } else { none }
}

proof fn top_is_first(deadlines: Deadlines, position: Int) {
  require 0 <= position < deadlines.size()
  decreases position
  claim deadlines.leaders[0].place.deadline
    <= deadlines.leaders[position].place.deadline
    <= deadlines.places[position].deadline

  if position > 0 { top_is_first(deadlines, (position - 1) / 2) }
}

proof fn leader_has_its_place(deadlines: Deadlines, position: Int) {
  require 0 <= position < deadlines.size()
  decreases deadlines.size() - position
  claim deadlines.places.get(deadlines.leaders[position].position)
    == deadlines.leaders[position].place

  if 2 * position + 1 < deadlines.size() { leader_has_its_place(deadlines, 2 * position + 1) }
  if 2 * position + 2 < deadlines.size() { leader_has_its_place(deadlines, 2 * position + 2) }
}
