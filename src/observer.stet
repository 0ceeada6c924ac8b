// One observer's schedule: when it's sent a notice, and what the notice holds.
import ./carrier { AckTimeout, Carrier }
import ./conditions { Conditions }
import ./message_ids { exchange_lifetime }
import ./reading { Value, is_change, is_change_of_state, is_crossing }

// Observe numbers have 24 bits, and may not rise by more than 2^23 in 256 s (RFC 7641, section
// 4.4).
const stamp_tick = 50us

// `stamp` puts an observer's notices in order. It follows the clock, so that it still rises after
// the observer has been forgotten and has registered again.
pub type Notice {
  pub readonly value: Value,
  pub readonly sent_at: MonotonicTime,
  pub readonly stamp: MonotonicTime,
}
  claim @stamp >= @sent_at

fn notice_of(value: Value, now: MonotonicTime, last_stamp: MonotonicTime?) -> Notice {
  stamp = if last_stamp is some(last) { max(now, last + stamp_tick) } else { now }
  Notice { value, sent_at: now, stamp }
}

pub fn Notice.observe_number(self, epoch: MonotonicTime) -> u32 {
  claim result < 1 << 24

  ticks = (@stamp - epoch).micros().floor_div(stamp_tick.micros())
  u32(ticks.floor_mod(1 << 24))
}

// The stamp has moved by a tick or more, but by no more than the clock has.
pub spec fn Notice.follows(self, earlier: Notice) -> Bool {
  @stamp >= earlier.stamp + stamp_tick
    and @stamp - earlier.stamp <= max(stamp_tick, @sent_at - earlier.sent_at)
}

// A gadget throws away a notice that fails this test, from section 3.4 of RFC 7641. It ignores the
// numbers after 128 s, so 400 s leaves room for delays.
pub spec fn Notice.looks_newer_than(self, earlier: Notice, epoch: MonotonicTime) -> Bool {
  rise = Int(@observe_number(epoch)) - Int(earlier.observe_number(epoch))
  0 < rise < 1 << 23 or rise < -(1 << 23) or @sent_at - earlier.sent_at > 400s
}

// Stamps stop at the end of the clock, which is 18,000 years away.
pub proof fn observe_numbers_rise(earlier: Notice, later: Notice, epoch: MonotonicTime) {
  require later.follows(earlier), later.stamp < MonotonicTime.distant_future()
  claim later.looks_newer_than(earlier, epoch)
}

// A check is a notice that has to be acknowledged. The first notice after a registration is one,
// unless the response was, so that a forged registration can't start a stream to someone else
// without forged answers too. So is every change of state, which a display mustn't miss. A crossing
// of a limit counts as one.
const notices_per_check = 10
const check_interval = 1m

// This is CoAP's default (RFC 7252, section 4.8). The timeout doubles with each attempt.
const max_attempts = 5

// How long a late answer leaves for one to the latest notice, which may be close behind it.
const resend_delay = 2s

// Attempts that start afresh reuse the last notice's id, and take up to 95 s. So they have to start
// this soon after that notice, to end before its id can be given to another.
const late_answer_window = 2m

type Attempts = Int where 1 <= it <= max_attempts
type Unchecked = Int where 0 <= it < notices_per_check

// An observer is `behind` if it has answered, but only an attempt from before a change of state.
type Contact =
  | registered
  | checking(attempts: Attempts, timeout: Duration, retry_at: MonotonicTime)
  | behind(retry_at: MonotonicTime)
  | answered(at: MonotonicTime, unchecked: Unchecked)

fn first_attempt(ack_timeout: AckTimeout, now: MonotonicTime) -> Contact {
  :checking(1, ack_timeout, now + ack_timeout)
}

// The message that carried a notice. It's outdated once a later one has carried a change of state.
pub data Sent { id: u16, at: MonotonicTime, is_outdated: Bool = false }

pub spec fn has_id(messages: [Sent], id: u16) -> Bool {
  any sent in messages { sent.id == id }
}

// A held change isn't stored. Whenever a notice could go out, the reading's current value is
// compared with the last one sent.
pub type Observer {
  pub readonly conditions: Conditions,
  pub readonly last: Notice,
  contact: Contact = :registered,
  // What an answer may be for, oldest first: the latest check's messages, or the last notice's.
  pub readonly messages: List<Sent> = [],
}
  claim if @contact is :checking(attempts, timeout, _) {
    1s * (1 << attempts) <= timeout <= 1500ms * (1 << attempts)
  }
  // A check can always be ended by answering its latest attempt.
  claim if @contact is :checking(..) | :behind(_) {
    @messages.last() is some(latest) and latest.at == @last.sent_at and not latest.is_outdated
  }

// The response to a registration is the observer's first notice. `last_stamp` is from the
// observer that this one replaces.
pub fn Observer.new(
  conditions: Conditions,
  current: Value,
  now: MonotonicTime,
  last_stamp: MonotonicTime?,
  carrier: Carrier,
) -> Observer {
  claim result.conditions == conditions
    and result.last.value == current
    and result.last.sent_at == now
  claim match carrier {
    :acknowledgment(_) => result.contact is :registered and result.messages.is_empty()
    :non_confirmable(id) =>
      result.contact is :registered and result.messages == [Sent { id, at: now }]
    :check(id, _) => result.has_begun_check(id, now)
  }

  last = notice_of(current, now, last_stamp)
  match carrier {
    :acknowledgment(_) => Observer { conditions, last }
    :non_confirmable(id) => Observer { conditions, last, messages: [Sent { id, at: now }] }
    :check(id, ack_timeout) => {
      contact = first_attempt(ack_timeout, now)
      Observer { conditions, last, contact, messages: [Sent { id, at: now }] }
    }
  }
}

pub fn Observer.is_being_checked(self) -> Bool { @contact is :checking(..) | :behind(_) }

fn Observer.notice_due_at(self, current: Value) -> MonotonicTime {
  qualifies = current.has_moved_from(@last.value, @conditions.step)
    or current.has_crossed_from(@last.value, @conditions.limits)
  @last.sent_at + if qualifies { @conditions.gap } else { @conditions.silence }
}

// When `wake` has something to do, unless the reading changes or the observer answers first.
pub fn Observer.due_at(self, current: Value) -> MonotonicTime {
  match @contact {
    :checking(_, _, retry_at) | :behind(retry_at) => retry_at
    :registered | :answered(..) => @notice_due_at(current)
  }
}

pub spec fn Observer.is_owed_notice(self, current: Value, now: MonotonicTime) -> Bool {
  is_quiet = now < @last.sent_at + @conditions.gap
  is_silence_up = now >= @last.sent_at + @conditions.silence
  qualifies = is_change(@last.value, current, @conditions.step)
    or is_crossing(@last.value, current, @conditions.limits)
  not is_quiet and (qualifies or is_silence_up)
}

// Whether a gadget that's told `value` would sound its alarm for too high, and for too low.
spec fn Observer.alarms_for(self, value: Value) -> (Bool, Bool) {
  number = value.number else return (false, false)
  (
    @conditions.limits.upper is some(upper) and number.units > upper.units,
    @conditions.limits.lower is some(lower) and number.units < lower.units,
  )
}

// How many times the check that's under way has been tried, or 0 if there's none.
spec fn Observer.attempts(self) -> Int {
  if @contact is :checking(attempts, _, _) { attempts } else { 0 }
}

// The first attempt of a check has just been sent, and no answer to an earlier message can end it.
pub spec fn Observer.has_begun_check(self, message_id: u16, now: MonotonicTime) -> Bool {
  @contact is :checking(1, timeout, retry_at)
    and retry_at == now + timeout
    and @messages == [Sent { id: message_id, at: now }]
}

// Whether the fifth attempt of a check has had its time, with no answer to any of them.
pub spec fn Observer.has_run_out(self, now: MonotonicTime) -> Bool {
  @contact is :checking(5, _, retry_at) and now >= retry_at
}

// A turn ends no check, and a change of state is one. An answer can only end it if it's for the
// notice that had that change, or for a later one.
pub spec fn Observer.insists_on_state(self, was: Observer) -> Bool {
  changes_state = is_change_of_state(was.last.value, @last.value, was.conditions.limits)
  (@is_being_checked() or not (changes_state or was.is_being_checked()))
    and every sent in @messages {
      sent.is_outdated or @messages.last() == sent or (not changes_state and was.messages.has(sent))
    }
}

// After `notify` or `repeat`, the caller has to send `last`, with the id of the last of `messages`.
pub type Action = wait | notify | repeat | forget

// A new notice gets `message_id`, and a new check waits for `ack_timeout` at first. With no id to
// spare, a check that's under way can still be repeated.
pub fn Observer.wake(
  edit self,
  current: Value,
  now: MonotonicTime,
  message_id: u16?,
  ack_timeout: AckTimeout,
) -> Action {
  proved require message_id is not none or @is_being_checked()
  claim (result is :wait) == (now < (old self).due_at(current))
  claim if result is :wait { self == old self }
  claim @conditions == old @conditions

  // A new notice goes out only if it's owed, and always then unless an answer is awaited.
  claim if result is :notify { (old self).is_owed_notice(current, now) }
  claim if (old self).is_owed_notice(current, now) and not (old self).is_being_checked() {
    result is :notify
  }

  // Changes are measured from what was last sent, and from nothing else.
  claim if result is :notify {
    @last.value == current and @last.sent_at == now and @last.follows(old @last)
  } else {
    @last == old @last
  }

  // A display that's out of its quiet period is never left wrong by a whole step.
  claim if not @is_being_checked() and now >= @last.sent_at + @conditions.gap {
    if @last.value.number is some(shown) and current.number is some(actual) {
      shown == actual or (shown.units - actual.units).abs() < @conditions.step.units
    } else {
      @last.value.text == current.text
    }
  }

  // Nor is it left with the wrong alarm, whatever its step.
  claim if not @is_being_checked() and now >= @last.sent_at + @conditions.gap {
    @alarms_for(@last.value) == @alarms_for(current)
  }

  // No alarm starts or stops by a notice that needn't be acknowledged.
  claim @is_being_checked() or @alarms_for(@last.value) == @alarms_for(old @last.value)

  // The same value never comes twice within a second, whatever the observer asked for.
  claim if result is :notify and current == old @last.value { now >= old @last.sent_at + 1s }

  // A notice is a check, unless the observer has answered one in the last minute and ten notices.
  claim if result is :notify and not @is_being_checked() {
    old @contact is :answered(at, unchecked)
      and now - at < 1m
      and unchecked < 9
      and @contact == :answered(at, unchecked + 1)
  }

  // If it has, only a change of state is.
  claim if result is :notify and old @contact is :answered(at, unchecked) {
    changes_state = is_change_of_state(old @last.value, current, @conditions.limits)
    @is_being_checked() == (changes_state or now - at >= 1m or unchecked == 9)
  }

  claim @insists_on_state(old self)

  // Only a change of state makes an attempt outdated.
  claim if not is_change_of_state(old @last.value, @last.value, @conditions.limits) {
    every sent in @messages { not sent.is_outdated or (old @messages).has(sent) }
  }

  // Each attempt is sent, gets 2 to 48 s, and can still be answered during the later ones.
  claim if result is :notify | :repeat and ((old self).is_being_checked() or @is_being_checked()) {
    @attempts() == (old self).attempts() + 1 and now + 2s <= @due_at(current) <= now + 48s
  }

  claim if result is :notify {
    @messages.last()?.id == message_id
  } else {
    @messages.last() == (old @messages).last()
      and every sent in @messages { (old @messages).has(sent) }
  }

  claim if (old self).is_being_checked() {
    every earlier in old @messages { has_id(@messages, earlier.id) or now - earlier.at >= 247s }
  }

  claim if result is :repeat {
    (old self).is_being_checked() and (message_id is none or not @is_owed_notice(current, now))
  }

  claim if result is :forget { @messages == old @messages }
  claim if result is :notify | :repeat {
    @messages.last() is some(latest) and latest.at == @last.sent_at
  }

  // An observer is forgotten when its fifth attempt runs out, and only then.
  claim (result is :forget) == ((old self).attempts() == 5 and now >= (old self).due_at(current))

  if now < @due_at(current) { return :wait }

  is_notice_due = now >= @notice_due_at(current)
  changes_state = current.is_new_state_after(@last.value, @conditions.limits)
  if not @is_being_checked() { @messages.clear() }
  @contact = match @contact {
    :checking(attempts, timeout, _) => {
      if attempts == max_attempts { return :forget }
      :checking(attempts + 1, timeout * 2, now + timeout * 2)
    }
    :answered(at, unchecked) if not changes_state and not is_check_due(now - at, unchecked) =>
      :answered(at, unchecked + 1)
    :registered | :behind(_) | :answered(..) => first_attempt(ack_timeout, now)
  }

  // Late answers can keep a check going until its first ids belong to other messages.
  @messages.retain(sent => now - sent.at < exchange_lifetime or sent.at == @last.sent_at)

  // A notice that's due takes a retry's place, and the attempts still add up.
  if not is_notice_due { return :repeat }
  id = message_id else return :repeat
  if changes_state {
    for edit sent in @messages { sent.is_outdated = true }
  }

  @messages.push(Sent { id, at: now })
  @last = notice_of(current, now, @last.stamp)
  :notify
}

fn is_check_due(since_answer: Duration, unchecked: Unchecked) -> Bool {
  unchecked + 1 >= notices_per_check or since_answer >= check_interval
}

// An answer ends a check, or if it's outdated, brings a first attempt within 3 s.
pub spec fn Observer.has_taken_answer(self, was: Observer, id: u16, now: MonotonicTime) -> Bool {
  if @messages != was.messages { return false }
  if not was.is_being_checked() or not has_id(was.messages, id) { return self == was }
  is_current = any sent in was.messages { sent.id == id and not sent.is_outdated }
  if is_current { return @contact == :answered(now, 0) }
  if now - was.last.sent_at >= 2m { return self == was }
  @contact is :behind(retry_at) and retry_at <= min(now + 3s, was.due_at(was.last.value))
}

// An answer to any attempt of a check shows that the observer is still there. If it's outdated, the
// observer may not have the new state, so the attempts start afresh.
pub fn Observer.acknowledge(edit self, message_id: u16, now: MonotonicTime) {
  claim @last == old @last and @conditions == old @conditions
  claim @has_taken_answer(old self, message_id, now)

  :checking(_, _, retry_at) | :behind(retry_at) = @contact else return
  if @messages.any(sent => sent.id == message_id and not sent.is_outdated) {
    @contact = :answered(now, 0)
  } else if @messages.any(sent => sent.id == message_id)
      and now - @last.sent_at < late_answer_window {
    // A run of late answers mustn't keep putting off the next attempt.
    @contact = :behind(min(retry_at, now + resend_delay))
  }
}
