// At most one deadline for each key. Of keys with the same deadline, the one that was set first
// comes out first.
import sorted { SortedMap }

// The deadline, and a number that breaks ties.
type Place = (MonotonicTime, Int)

pub type Timers<K: Key + Copy + Owned> {
  places: Map<K, Place> = Map(),
  queue: SortedMap<Place, K> = SortedMap(),
  times_set: Int = 0,
}
  // The queue has each key at its place, and nothing else.
  claim @queue.is_valid()
  claim every key, place in @places { @queue.get(place) == key and place.1 <= @times_set }
  claim every entry in @queue.entries() { @places.get(entry.value) == entry.key }

pub fn Timers.has(self, key: K) -> Bool { @places.has(key) }

pub spec fn Timers.deadline_of(self, key: K) -> MonotonicTime? { (try @places.get(key)).0 }

pub spec fn Timers.differ_only_in(self, key: K, earlier: Timers<K>) -> Bool {
  every other: K {
    other == key or @deadline_of(other) == earlier.deadline_of(other)
  }
}

pub fn Timers.new<K: Key + Copy + Owned>() -> Timers<K> {
  claim every key: K { result.deadline_of(key) is none }

  Timers {}
}

pub fn Timers.set(edit self, key: K, deadline: MonotonicTime) {
  claim @deadline_of(key) == deadline
  claim @differ_only_in(key, old self)

  if @places.get(key) is some(place) and place.0 == deadline { return }
  @times_set += 1
  place = (deadline, @times_set)
  if @places.put(key, place) is some(earlier) { _ = @queue.remove(earlier) }
  _ = @queue.put(place, key)
}

pub fn Timers.cancel(edit self, key: K) {
  claim @deadline_of(key) is none
  claim @differ_only_in(key, old self)

  if @places.swap_remove(key) is some(place) { _ = @queue.remove(place) }
}

pub fn Timers.next_deadline(self) -> MonotonicTime? {
  claim every key: K {
    if @deadline_of(key) is some(deadline) { result is some(next) and next <= deadline }
  }

  (try @queue.first()).key.0
}

// The key keeps its place until it's set again or canceled.
pub fn Timers.first_due(self, now: MonotonicTime) -> K? {
  claim (result is not none) == (@next_deadline() is some(next) and next <= now)
  claim if result is some(key) { @deadline_of(key) == @next_deadline() }

  first = try @queue.first()
  if first.key.0 <= now { first.value } else { none }
}
