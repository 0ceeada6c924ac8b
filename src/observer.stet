// One observer's schedule: when it's sent a notice, and what the notice holds.
import ./conditions { Conditions }
import ./reading { Value }

pub data Notice { value: Value, sent_at: MonotonicTime }

// A held change isn't stored. Whenever a notice could go out, the reading's current value is
// compared with the last one sent.
pub type Observer { pub readonly conditions: Conditions, pub readonly last: Notice }

// The response to a registration is the observer's first notice.
pub fn Observer.new(conditions: Conditions, current: Value, now: MonotonicTime) -> Observer {
  Observer { conditions, last: Notice { value: current, sent_at: now } }
}

// When `wake` has something to do, unless the reading changes first.
pub fn Observer.due_at(self, current: Value) -> MonotonicTime {
  qualifies = current.has_moved_from(@last.value, @conditions.step)
  @last.sent_at + if qualifies { @conditions.gap } else { @conditions.silence }
}

// After `notify`, the caller has to send `last`.
pub type Action = wait | notify

pub fn Observer.wake(edit self, current: Value, now: MonotonicTime) -> Action {
  if now < @due_at(current) { return :wait }
  @last = Notice { value: current, sent_at: now }
  :notify
}
