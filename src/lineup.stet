// The observers, in line for their turns. Only this module knows their positions.
import net { Peer }
import ./deadlines { Deadline, Deadlines }
import ./message { Token }
import ./observer { Observer }
import ./reading { Name, Value }
import ./shortages { Shortages }

// A client tells its observations apart only by their tokens, so it has one for each token.
pub data ObserverId { client: Peer, token: Token }

pub data Entry { name: Name, observer: Observer }

// `by_reading` and `turns` go by position in `entries`, so that a write needn't look up each
// observer.
pub type Lineup {
  pub readonly entries: Map<ObserverId, Entry> = Map(),
  by_reading: Map<Name, Set<Int>> = Map(),
  turns: Deadlines = Deadlines(),
}
  claim every name: Name {
    every at: Int {
      (@by_reading.get(name) is some(positions) and positions.has(at))
        == (0 <= at < @entries.size and @entries.value_at(at).name == name)
    }
  }
  claim @turns.size() == @entries.size

pub spec fn Lineup.deadline_of(self, id: ObserverId) -> MonotonicTime? {
  opaque
  @turns.time_of(try @entries.position(id))
}

pub spec fn Lineup.keeps_deadlines_but(self, id: ObserverId, earlier: Lineup) -> Bool {
  every other: ObserverId {
    other == id or @deadline_of(other) == earlier.deadline_of(other)
  }
}

pub fn Lineup.new() -> Lineup { Lineup {} }

// An observer's turn comes when it's due, or at `ids_back_at` if it has to wait for a message id.
// A check that's under way needs no new id.
pub fn turn_of(waiting: Observer, current: Value, ids_back_at: MonotonicTime?) -> Deadline {
  due = waiting.due_at(current)
  at = if ids_back_at is some(end) and not waiting.is_being_checked() { max(due, end) } else { due }
  Deadline { at, due }
}

pub fn Lineup.add(edit self, id: ObserverId, take entry: Entry, turn: Deadline) {
  proved require not @entries.has(id)
  claim @deadline_of(id) == turn.at and @keeps_deadlines_but(id, old self)

  @by_reading.get_or_insert(entry.name, Set()).add(@entries.size)
  @entries[id] = entry
  @turns.push(turn)
}

// The last observer moves into the gap. `entries` and `turns` see to that themselves.
pub fn Lineup.remove(edit self, id: ObserverId) -> Entry? {
  claim @keeps_deadlines_but(id, old self)

  gap = try @entries.position(id)
  entry = @entries.swap_remove(id) else never
  @turns.swap_remove(gap)

  edit same_reading = @by_reading.get(entry.name) else never
  same_reading.swap_remove(gap)
  if same_reading.is_empty() { @by_reading.swap_remove(entry.name) }
  if gap < @entries.size {
    edit moved = @by_reading.get(@entries.value_at(gap).name) else never
    moved.swap_remove(@entries.size)
    moved.add(gap)
  }

  entry
}

// Whoever edits an observer has to set its turn afterward.
pub fn Lineup.entry(self, id: ObserverId) -> edit Entry? { @entries.get(id) }

pub fn Lineup.set_turn(edit self, id: ObserverId, turn: Deadline) {
  proved require @entries.has(id)
  claim @deadline_of(id) == turn.at and @keeps_deadlines_but(id, old self)

  @turns.set(@entries.position(id) else never, turn)
}

// A change doesn't put an observer ahead of those that are already waiting for its client's ids.
pub fn Lineup.set_turns_for(edit self, name: Name, current: Value, shortages: Shortages) {
  claim identical(@entries, old @entries)
  claim every id, entry in @entries {
    @deadline_of(id)
      == if entry.name == name {
        turn_of(entry.observer, current, shortages.end_for(id.client)).at
      } else {
        (old self).deadline_of(id)
      }
  }

  positions = @by_reading.get(name) else return
  turns = positions.map(at => {
    ids_back_at = shortages.end_for(@entries.key_at(at).client)
    (at, turn_of(@entries.value_at(at).observer, current, ids_back_at))
  })

  @turns.set_all(turns)
}

pub fn Lineup.next_deadline(self) -> MonotonicTime? { @turns.next_deadline() }

pub fn Lineup.first_due(self, now: MonotonicTime) -> ObserverId? {
  claim (result is not none) == (@next_deadline() is some(next) and next <= now)
  claim if result is some(id) { @entries.has(id) and @deadline_of(id) == @next_deadline() }

  @entries.key_at(try @turns.first_due(now))
}
