// When each reading that has a lifetime will lapse. Of those that lapse at the same time, the one
// that was set first comes out first.
import ./deadlines { Deadline, Deadlines }
import ./reading { Name }

// A name's position in `names` is that of its deadline in `ends`.
pub type Lapses { names: Set<Name> = Set(), ends: Deadlines = Deadlines() }
  claim @ends.size() == @names.size

pub fn Lapses.has(self, name: Name) -> Bool { @names.has(name) }

pub spec fn Lapses.deadline_of(self, name: Name) -> MonotonicTime? {
  @ends.time_of(try @names.position(name))
}

pub spec fn Lapses.differ_only_in(self, name: Name, earlier: Lapses) -> Bool {
  every other: Name {
    other == name or @deadline_of(other) == earlier.deadline_of(other)
  }
}

pub fn Lapses.new() -> Lapses {
  claim every name: Name { result.deadline_of(name) is none }

  Lapses {}
}

pub fn Lapses.set(edit self, name: Name, end: MonotonicTime) {
  claim @deadline_of(name) == end
  claim @differ_only_in(name, old self)

  deadline = Deadline { at: end, due: end }
  if @names.position(name) is some(position) { return @ends.set(position, deadline) }
  @names.add(name)
  @ends.push(deadline)
}

pub fn Lapses.cancel(edit self, name: Name) {
  claim @deadline_of(name) is none
  claim @differ_only_in(name, old self)

  gap = @names.position(name) else return
  @names.swap_remove(name)
  @ends.swap_remove(gap)
}

pub fn Lapses.next_deadline(self) -> MonotonicTime? {
  claim every name: Name {
    if @deadline_of(name) is some(end) { result is some(next) and next <= end }
  }

  @ends.next_deadline()
}

// The name keeps its place until it's set again or canceled.
pub fn Lapses.first_due(self, now: MonotonicTime) -> Name? {
  claim (result is not none) == (@next_deadline() is some(next) and next <= now)
  claim if result is some(name) { @deadline_of(name) == @next_deadline() }

  @names.key_at(try @ends.first_due(now))
}
