// One observer's schedule: when it's sent a notice, and what the notice holds.
import ./conditions { Conditions }
import ./reading { Value }

// Observe numbers have 24 bits, and may not rise by more than 2^23 in 256 s (RFC 7641, section
// 4.4).
const stamp_tick = 50us

// `stamp` puts an observer's notices in order. It follows the clock, so that it still rises after
// the observer has been forgotten and has registered again.
pub data Notice { value: Value, sent_at: MonotonicTime, stamp: MonotonicTime }

fn notice_of(value: Value, now: MonotonicTime, last_stamp: MonotonicTime?) -> Notice {
  stamp = if last_stamp is some(last) { max(now, last + stamp_tick) } else { now }
  Notice { value, sent_at: now, stamp }
}

pub fn Notice.observe_number(self, epoch: MonotonicTime) -> u32 {
  u32(((@stamp - epoch) / stamp_tick).floor_mod(1 << 24))
}

// A held change isn't stored. Whenever a notice could go out, the reading's current value is
// compared with the last one sent.
pub type Observer { pub readonly conditions: Conditions, pub readonly last: Notice }

// The response to a registration is the observer's first notice. `last_stamp` is from the
// observer that this one replaces.
pub fn Observer.new(
  conditions: Conditions,
  current: Value,
  now: MonotonicTime,
  last_stamp: MonotonicTime? = none,
) -> Observer {
  Observer { conditions, last: notice_of(current, now, last_stamp) }
}

// When `wake` has something to do, unless the reading changes first.
pub fn Observer.due_at(self, current: Value) -> MonotonicTime {
  qualifies = current.has_moved_from(@last.value, @conditions.step)
  @last.sent_at + if qualifies { @conditions.gap } else { @conditions.silence }
}

// After `notify`, the caller has to send `last`.
pub type Action = wait | notify

pub fn Observer.wake(edit self, current: Value, now: MonotonicTime) -> Action {
  if now < @due_at(current) { return :wait }
  @last = notice_of(current, now, @last.stamp)
  :notify
}
