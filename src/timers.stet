// At most one deadline for each key. Keys with the same deadline come out in the order that they
// were set.
import sorted { SortedMap }

type Place = (MonotonicTime, Int)

pub type Timers<K: Key + Copy + Owned> {
  places: Map<K, Place> = Map(),
  queue: SortedMap<Place, K> = SortedMap(),
  times_set: Int = 0,
}

pub fn Timers.new<K: Key + Copy + Owned>() -> Timers<K> { Timers {} }

pub fn Timers.set(edit self, key: K, deadline: MonotonicTime) {
  if @places.get(key) is some(place) and place.0 == deadline { return }
  @times_set += 1
  place = (deadline, @times_set)
  if @places.put(key, place) is some(earlier) { _ = @queue.remove(earlier) }
  _ = @queue.put(place, key)
}

pub fn Timers.cancel(edit self, key: K) {
  if @places.swap_remove(key) is some(place) { _ = @queue.remove(place) }
}

pub fn Timers.next_deadline(self) -> MonotonicTime? { (try @queue.first()).key.0 }

// The key keeps its place until it's set again or canceled.
pub fn Timers.first_due(self, now: MonotonicTime) -> K? {
  first = try @queue.first()
  if first.key.0 <= now { first.value } else { none }
}
