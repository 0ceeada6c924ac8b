// The machines, the latest value of each of their readings, and when it lapses.
import server/auth
import server/config { Tokens }
import ./lapses { Lapses }
import ./reading { Name, Value, offline }
import ./request { Refusal, Success }

pub const max_readings_per_machine = 1000

pub type Machines {
  keys: Tokens,
  readings: Map<Text, Map<Text, Value>> = Map(),
  lapses: Lapses = Lapses(),
}
  claim every name: Name {
    @lapses.deadline_of(name) is none or @value(name) is not none
  }
  claim every method { identical(@keys, old @keys) }

// `keys` has each machine's name and key.
pub fn Machines.new(take keys: Tokens) -> Machines { Machines { keys } }

pub fn Machines.value(self, name: Name) -> read Value? {
  from self

  (try @readings.get(name.machine)).get(name.reading)
}

// What an observer is told, even of a reading that has never been written.
pub fn Machines.shown(self, name: Name) -> read Value {
  from self
  claim if @value(name) is some(kept) { result == kept } else { result.text == "offline" }

  @value(name) else offline
}

pub fn Machines.can_be_observed(self, name: Name) -> Bool {
  @value(name) is not none or @keys.has(name.machine)
}

// All that's kept of a reading. One that has never been written has no value.
pub spec data Held { value: Value?, lapses_at: MonotonicTime? }

pub spec fn Machines.held(self, name: Name) -> Held {
  Held { value: @value(name), lapses_at: @lapses.deadline_of(name) }
}

pub spec fn Held.lapsed(self) -> Held {
  if @lapses_at is none { self } else { Held { value: offline, lapses_at: none } }
}

// What time alone makes of a reading.
pub spec fn Held.at(self, now: MonotonicTime) -> Held {
  if @lapses_at is some(end) and end <= now { @lapsed() } else { self }
}

pub spec fn Machines.has_only_aged(self, earlier: Machines, now: MonotonicTime) -> Bool {
  every name: Name { @held(name) == earlier.held(name).at(now) }
}

// No value is still held whose lifetime is up.
pub spec fn Machines.is_up_to_date(self, now: MonotonicTime) -> Bool {
  every name: Name {
    if @held(name).lapses_at is some(end) { now < end }
  }
}

pub spec fn Machines.has_keys_of(self, other: Machines) -> Bool { identical(@keys, other.keys) }

pub spec fn Machines.reads_like(self, other: Machines) -> Bool {
  opaque
  every name: Name { @held(name) == other.held(name) }
}

// Shows that the writer has this machine's key.
pub check MayWrite { machine: Text }

// Whether the key has been looked up, and turned out to be this machine's.
pub spec fn Machines.has_verified(self, key: Str, machine: Str) -> Bool {
  any auth.verify_token_text(given, keys) returned some(owner) {
    given == key and identical(keys, @keys) and owner.id == machine
  }
}

pub fn Machines.check_key(self, machine: Str, key: Str) -> MayWrite? {
  claim auth.verify_token_text(text: key) called
  claim (result is not none) == @has_verified(key, machine)
  claim if result is some(allowed) { allowed.machine == machine }

  owner = try auth.verify_token_text(key, @keys)
  if owner.id == machine { MayWrite { machine } } else { none }
}

// The first write creates a reading, and nothing removes one.
pub fn Machines.write(
  edit self,
  allowed: MayWrite,
  name: Name,
  take value: Value,
  lapses_at: MonotonicTime?,
) -> Success fails Refusal {
  proved require name.machine == allowed.machine
  claim if succeeds { @held(name) == Held { value: old value, lapses_at } }
  claim if fails { fails :too_many_readings and @value(name) is none }
  claim every other: Name {
    (succeeds and other == name) or @held(other) == (old self).held(other)
  }

  edit readings = @readings.get_or_insert(name.machine, Map())
  is_new = not readings.has(name.reading)
  if is_new and readings.size >= max_readings_per_machine { fail :too_many_readings }
  readings[name.reading] = value
  if lapses_at is some(end) { @lapses.set(name, end) } else { @lapses.cancel(name) }
  if is_new { :created } else { :changed }
}

// Brings the ends of a machine's lifetimes forward to now, and leaves `lapse_next` to act on them.
pub fn Machines.end_lifetimes(edit self, allowed: MayWrite, now: MonotonicTime) {
  claim every name: Name {
    was = (old self).held(name)
    is_ended = name.machine == allowed.machine and was.lapses_at is not none
    @held(name) == if is_ended { Held { ..was, lapses_at: now } } else { was }
  }

  readings = @readings.get(allowed.machine) else return
  for reading, _ in readings {
    invariant every other: Name {
      was = (old @lapses).deadline_of(other)
      is_done = other.machine == allowed.machine and not _rest.has(other.reading)
      @lapses.deadline_of(other) == if is_done and was is not none { some(now) } else { was }
    }

    name = Name { machine: allowed.machine, reading }
    if @lapses.has(name) { @lapses.set(name, now) }
  }
}

pub fn Machines.next_lapse(self) -> MonotonicTime? {
  claim every name: Name {
    if @held(name).lapses_at is some(end) { result is some(next) and next <= end }
  }

  @lapses.next_deadline()
}

// Lapses one reading whose lifetime is up, if there is any, and returns its name.
pub fn Machines.lapse_next(edit self, now: MonotonicTime) -> Name? {
  claim if result is some(name) {
    (old self).held(name).lapses_at is some(end)
      and end <= now
      and @held(name) == (old self).held(name).lapsed()
  } else {
    @is_up_to_date(now)
  }

  claim every other: Name { result == other or @held(other) == (old self).held(other) }

  name = try @lapses.first_due(now)
  @lapses.cancel(name)
  edit readings = @readings.get(name.machine) else never
  readings[name.reading] = offline
  name
}
