// The machines, the latest value of each of their readings, and when it lapses.
import server/auth
import server/config { Tokens }
import ./reading { Name, Value, offline }
import ./request { Refusal, Success }
import ./timers { Timers }

pub const max_readings_per_machine = 1000

pub type Machines {
  keys: Tokens,
  readings: Map<Text, Map<Text, Value>> = Map(),
  lapses: Timers<Name> = Timers(),
}
  claim every name: Name {
    @lapses.deadline_of(name) is none or @value(name) is not none
  }
  claim every method { identical(@keys, old @keys) }

// `keys` has each machine's name and key.
pub fn Machines.new(take keys: Tokens) -> Machines { Machines { keys } }

pub fn Machines.value(self, name: Name) -> read Value? {
  from self

  (try @readings.get(name.machine)).get(name.reading)
}

// What an observer is told, even of a reading that has never been written.
pub fn Machines.shown(self, name: Name) -> read Value {
  from self

  @value(name) else offline
}

pub fn Machines.can_be_observed(self, name: Name) -> Bool {
  @value(name) is not none or @keys.has(name.machine)
}

pub spec fn Machines.reads_like(self, other: Machines) -> Bool {
  opaque
  every name: Name { @value(name) == other.value(name) }
}

// Shows that the writer has this machine's key.
pub check MayWrite { machine: Text }

// Whether the key has been looked up, and turned out to be this machine's.
pub spec fn Machines.has_verified(self, key: Str, machine: Str) -> Bool {
  any auth.verify_token_text(given, keys) returned some(owner) {
    given == key and identical(keys, @keys) and owner.id == machine
  }
}

pub fn Machines.check_key(self, machine: Str, key: Str) -> MayWrite? {
  claim auth.verify_token_text(text: key) called
  claim (result is not none) == @has_verified(key, machine)
  claim if result is some(allowed) { allowed.machine == machine }

  owner = try auth.verify_token_text(key, @keys)
  if owner.id == machine { MayWrite { machine } } else { none }
}

// The first write creates a reading, and nothing removes one.
pub fn Machines.write(
  edit self,
  allowed: MayWrite,
  name: Name,
  take value: Value,
  lapses_at: MonotonicTime?,
) -> Success fails Refusal {
  proved require name.machine == allowed.machine
  claim if succeeds { @value(name) == old value }
  claim if fails { fails :too_many_readings and @value(name) is none }
  claim every other: Name {
    (succeeds and other == name) or @value(other) == (old self).value(other)
  }

  edit readings = @readings.get_or_insert(name.machine, Map())
  is_new = not readings.has(name.reading)
  if is_new and readings.size >= max_readings_per_machine { fail :too_many_readings }
  readings[name.reading] = value
  if lapses_at is some(end) { @lapses.set(name, end) } else { @lapses.cancel(name) }
  if is_new { :created } else { :changed }
}

// Brings the ends of a machine's lifetimes forward to now, and leaves `lapse_next` to act on them.
pub fn Machines.end_lifetimes(edit self, allowed: MayWrite, now: MonotonicTime) {
  readings = @readings.get(allowed.machine) else return
  for reading, _ in readings {
    name = Name { machine: allowed.machine, reading }
    if @lapses.has(name) { @lapses.set(name, now) }
  }
}

pub fn Machines.next_lapse(self) -> MonotonicTime? { @lapses.next_deadline() }

// Lapses one reading whose lifetime is up, if there is any, and returns its name.
pub fn Machines.lapse_next(edit self, now: MonotonicTime) -> Name? {
  name = try @lapses.first_due(now)
  @lapses.cancel(name)
  edit readings = @readings.get(name.machine) else never
  readings[name.reading] = offline
  name
}
