// The whole hub against a plain model, on generated histories. The model is written from SPEC.md
// and README.md, and calls none of the server. Its times are in milliseconds.
import ../client { number_option, summary }
import ../message { Kind, Message }
import ./bench { Bench, not_found, peer }
import ./calls { Asked, Call, Sample, Span, Two, Who }

// Counts back from the latest datagram.
type Back = Int where 0 <= it <= 7

// The first three steps are cases of `Call` too. They're repeated so that they're drawn more often,
// since a history needs many writes and registrations to get anywhere.
//
// Notices only go out in the last three steps, so a datagram may arrive while some are overdue.
type Step =
  | write(reading: Two, value: Sample)
  | write_for(reading: Two, value: Sample, ttl: Span)
  | register(Who, Asked, is_confirmable: Bool)
  | call(Call, is_confirmable: Bool)
  | repeat_call(Back)
  | acknowledge(Who)
  | reset(Who)
  | answer_any(port: Two, notice: Back, is_reset: Bool)
  | toggle_answering(port: Two)
  | stall(Span)
  | give_one_turn
  | catch_up
  | pass(Span)

// The model of one observer.
data Watch {
  who: Who,
  asked: Asked,
  sent: Sample,
  sent_at: Int,
  answerable_since: Map<u16, Int> = Map(),
  ids_with_state: List<u16> = [],
  tries: Int = 0,
  retry_at: Int? = none,
  answered_at: Int? = none,
  notices_since_answer: Int = 0,
}

fn Watch.is_crossed_by(self, value: Sample) -> Bool {
  value.number is some(to)
    and @sent.number is some(from)
    and @asked.range_of(to) != @asked.range_of(from)
}

fn Watch.is_owed_notice(self, value: Sample, now: Int) -> Bool {
  qualifies = if value.number is some(to) and @sent.number is some(from) {
    @is_crossed_by(value)
      or (to != from and i128(max(to, from)) - i128(min(to, from)) >= @asked.st.number)
  } else {
    value != @sent
  }

  (qualifies and now >= @sent_at + @asked.pmin.ms) or now >= @sent_at + @asked.pmax()
}

fn Watch.is_due(self, values: [Sample], now: Int) -> Bool {
  if @retry_at is some(at) { return now >= at }
  @is_owed_notice(values[@asked.reading], now)
}

fn Watch.first_due_at(self, values: [Sample]) -> Int {
  moments = [@retry_at else @sent_at + @asked.pmin.ms, @sent_at + @asked.pmax()]
  moments.first_where(moment => @is_due(values, moment)) else panic("it's never due")
}

fn Watch.is_answered_by(self, port: Int, id: u16) -> Bool {
  @who.port == port and @answerable_since.has(id)
}

fn Watch.is_reset_by(self, port: Int, id: u16, now: Int) -> Bool {
  since = @answerable_since.get(id) else return false
  @who.port == port and now < since + 247_000 and now < @sent_at + 180_000
}

// Checks what an observer was sent when it was due.
fn Watch.receive(edit self, notice: Message, is_repeat: Bool, value: Sample, now: Int) {
  expect is_repeat != @is_owed_notice(value, now)
  @answerable_since.retain((_, since) => since == @sent_at or now < since + 247_000)
  changes_words = value != @sent and (value.number is none or @sent.number is none)
  changes_state = not is_repeat and (changes_words or @is_crossed_by(value))
  if not is_repeat {
    @sent = value
    @sent_at = now
    if @retry_at is none { @answerable_since.clear() }
    @answerable_since[notice.id] = now
    if changes_state { @ids_with_state.clear() }
    @ids_with_state.push(notice.id)
    @notices_since_answer += 1
  }

  is_trusted = @answered_at is some(at) and now < at + 60_000 and @notices_since_answer < 10
  if @retry_at is not none or changes_state or not is_trusted {
    @tries += 1
    @retry_at = now + 1000 * 2.pow(@tries)
  }

  expect @tries <= 5
  expect notice.kind == if @tries > 0 { Kind.confirmable } else { Kind.non_confirmable }
  @check_contents(notice)
}

fn Watch.check_contents(self, notice: Message) {
  expect summary(notice) == "2.05 {@sent.text}" and notice.token == "{@who.token}".bytes
  expect number_option(notice, 12) == 0 and number_option(notice, 14) == @asked.pmax() / 1000 + 5
}

// The Observe number that a gadget last saw for a token, and when.
data Seen { number: Int, at: Int }

data Exchange { call: Call, sent: Message, reply: Message, at: Int }

// The real hub beside the model, with the id of the last notice that each observer has seen.
type World {
  bench: Bench,
  watches: List<Watch> = [],
  values: [Sample; 2] = [:offline, :offline],
  is_written: [Bool; 2] = [false, false],
  lapses_at: [Int?; 2] = [none, none],
  now: Int = 0,
  is_answering: [Bool; 2] = [true, false],
  last_ids: Map<Who, u16> = Map(),
  notice_ids: List<u16> = [],
  seen: Map<Who, Seen> = Map(),
  exchanges: List<Exchange> = [],
}

// A gadget throws away a notice that fails this test, from section 3.4 of RFC 7641.
fn World.check_observe_number(edit self, who: Who, notice: Message, is_repeat: Bool) {
  number = number_option(notice, 6) else panic("no Observe option")
  expect number < 1 << 24
  if is_repeat {
    expect number == @seen.get(who)?.number
  } else if @seen.put(who, Seen { number, at: @now }) is some(earlier) {
    expect 0 < (number - earlier.number).floor_mod(1 << 24) < 1 << 23 or @now > earlier.at + 128_000
  }
}

// This goes with each call of the hub, whose deadline can't move in between.
fn World.lapse(edit self) {
  for number in 0..2 {
    if @lapses_at[number] is some(end) and end <= @now {
      @values[number] = :offline
      @lapses_at[number] = none
    }
  }
}

fn World.answer(edit self, port: Int, kind: Kind, id: u16) {
  @lapse()
  @bench.answer(peer(port), kind, id)
  if kind is :reset {
    return @watches.retain(watch => not watch.is_reset_by(port, id, @now))
  }

  for edit watch in @watches {
    if not watch.is_answered_by(port, id) { continue }
    retry_at = watch.retry_at else continue
    is_late = not watch.ids_with_state.has(id)
    if is_late and @now >= watch.sent_at + 120_000 { continue }
    watch.tries = 0
    if is_late {
      watch.retry_at = min(retry_at, @now + 2000)
      continue
    }

    watch.retry_at = none
    watch.answered_at = @now
    watch.notices_since_answer = 0
  }
}

fn World.due_by(self, time: Int) -> List<Watch> {
  @watches.filter(watch => watch.is_due(@values, time))
}

fn World.first_turn_at(self) -> Int? { @watches.map(watch => watch.first_due_at(@values)).min() }

// The hub's deadline has to be the first moment at which anyone is due or a lifetime is up.
fn World.checked_deadline(self) -> Int? {
  deadline = [@first_turn_at(), @lapses_at[0], @lapses_at[1]].filter_map(at => at).min()
  expect @bench.hub.next_deadline() == deadline.map(at => @bench.now + 1ms * (at - @now))
  if deadline is some(first) { expect @due_by(first - 1).is_empty() }
  deadline
}

fn World.stall(edit self, ms: Int) {
  @now += ms
  @bench.now += 1ms * ms
}

// The turn may go to any of those that have been due for longest.
fn World.give_one_turn(edit self) {
  _ = @checked_deadline()
  @lapse()
  first_due = @due_by(min(@now, @first_turn_at() else @now))
  (to, notice) = @bench.give_turn() else {
    if first_due.is_empty() { return }
    gone = first_due.first_where(watch => watch.tries == 5) else panic("a notice was due")
    return @watches.retain(watch => watch.who != gone.who)
  }

  who = Who { port: if to == peer(0) { 0 } else { 1 }, token: Int(notice.token[0] - '0') }
  expect to == peer(who.port) and first_due.any(watch => watch.who == who)
  is_repeat = @last_ids.put(who, notice.id) == notice.id
  @notice_ids.push(notice.id)
  @check_observe_number(who, notice, is_repeat)
  edit woken = @watches.first_where(watch => watch.who == who) else panic("it was due")
  woken.receive(notice, is_repeat, @values[woken.asked.reading], @now)

  // Nothing shows which observer a turn forgets, so keep their last attempts apart.
  if woken.tries == 5 { @stall(1) }
  if notice.kind is :confirmable and @is_answering[who.port] {
    @answer(who.port, :acknowledgment, notice.id)
  }
}

// Gives every turn on time.
fn World.pass(edit self, ms: Int) {
  end = @now + ms
  while @checked_deadline() is some(deadline) and deadline <= end {
    @stall(max(0, deadline - @now))
    @give_one_turn()
  }

  @stall(max(0, end - @now))
}

fn World.register(edit self, who: Who, asked: Asked, kind: Kind, response: Message) {
  is_renewal = @watches.any(watch => watch.who == who)
  is_check = kind is :non_confirmable and is_renewal and asked.is_valid()
  expect (response.kind is :confirmable) == is_check
  if not asked.is_valid() {
    expect summary(response).starts_with("4.00") and number_option(response, 6) is none
    return @watches.retain(watch => watch.who != who)
  }

  var added = Watch { who, asked, sent: @values[asked.reading], sent_at: @now }
  added.check_contents(response)
  if kind is :non_confirmable {
    added.answerable_since[response.id] = @now
    added.ids_with_state.push(response.id)
    @last_ids[who] = response.id
    @notice_ids.push(response.id)
  }

  if is_check {
    added.tries = 1
    added.retry_at = @now + 2000
  }

  // Once an observation has ended, the next one's numbers start from the clock.
  if not is_renewal and @seen.get(who) is some(last) and @now < last.at + 50 {
    @seen.swap_remove(who)
  }

  @check_observe_number(who, response, is_repeat: false)
  @watches.retain(watch => watch.who != who)
  @watches.push(added)
  if is_check and @is_answering[who.port] { @answer(who.port, :acknowledgment, response.id) }
}

fn World.write(edit self, number: Two, value: Sample, lapses_at: Int?, reply: Message) {
  expect summary(reply) == if @is_written[number] { "2.04" } else { "2.01" }
  @is_written[number] = true
  @values[number] = value
  @lapses_at[number] = lapses_at
}

// Sends a call that has to take effect.
fn World.exchange(edit self, call: Call, kind: Kind, id: u16) {
  @lapse()
  (port, asked) = call.datagram(id)
  sent = Message { ..asked, kind }
  reply = @bench.send(port, sent) else panic("no reply")
  @exchanges.push(Exchange { call, sent, reply, at: @now })
  match call {
    :write(number, value) => @write(number, value, none, reply)
    :write_for(number, value, ttl) => if ttl.ms >= 1000 {
      @write(number, value, @now + ttl.ms, reply)
    } else {
      expect summary(reply).starts_with("4.00")
    }
    :write_misspelled(..) => {
      expect summary(reply) == "4.00 a write takes only key and ttl"
    }
    :sign_off => {
      expect summary(reply) == "2.02"
      for number in 0..2 {
        if @lapses_at[number] is not none { @values[number] = :offline }
        @lapses_at[number] = none
      }
    }
    :forge(..) | :forge_sign_off(_) => {
      expect summary(reply) == "4.01 that isn't this machine's key"
    }
    :register(who, wanted) => @register(who, wanted, kind, reply)
    :register_badly(who) | :deregister(who) => {
      expect number_option(reply, 6) is none
      @watches.retain(watch => watch.who != who)
    }
    :read(_, number) => if @is_written[number] {
      @check_plain_read(number, reply)
    } else {
      expect summary(reply) == not_found
    }
  }
}

fn World.check_plain_read(self, number: Two, reply: Message) {
  expect summary(reply) == "2.05 {@values[number].text}"
  expect number_option(reply, 6) is none and number_option(reply, 14) == 0
}

fn World.call(edit self, call: Call, is_confirmable: Bool = true) {
  id = @bench.next_request_id()
  @exchange(call, if is_confirmable { :confirmable } else { :non_confirmable }, id)
}

// The copy may be from a gadget that has restarted, so what it's told has to be true now.
fn World.check_reply_to_copy(edit self, call: Call, first: Message, again: Message) {
  expect (again.kind, again.id, again.token) == (first.kind, first.id, first.token)
  if call is :register(who, asked) and asked.is_valid() {
    observing = @watches.filter(watch => watch.who == who and watch.asked.reading == asked.reading)
    if observing.first() is some(watch) {
      watch.check_contents(again)
      return @check_observe_number(who, again, is_repeat: true)
    }
  }

  match call {
    :read(..) | :deregister(_) if summary(first) == not_found => { expect again == first }
    :read(_, number) => @check_plain_read(number, again)
    :register(_, asked) if asked.is_valid() => @check_plain_read(asked.reading, again)
    :deregister(_) => @check_plain_read(0, again)
    else => { expect again == first }
  }
}

fn World.repeat_call(edit self, back: Back) {
  place = @exchanges.size - 1 - back
  Exchange { call, sent, reply, at } = copy @exchanges.get(place) else return
  if @now < at + 247_000 {
    @lapse()
    again = @bench.send(call.datagram(0).0, sent)
    expect (again is not none) == (sent.kind is :confirmable)
    @check_reply_to_copy(call, reply, again else return)
  } else {
    @exchanges.remove(place)
    @exchange(call, sent.kind, sent.id)
  }
}

fn World.apply(edit self, step: Step) {
  match step {
    :write(number, value) => @call(:write(number, value))
    :write_for(number, value, ttl) => @call(:write_for(number, value, ttl))
    :register(who, asked, is_confirmable) => @call(:register(who, asked), is_confirmable)
    :call(call, is_confirmable) => @call(call, is_confirmable)
    :repeat_call(back) => @repeat_call(back)
    :acknowledge(who) => @answer(who.port, :acknowledgment, @last_ids.get(who) else return)
    :reset(who) => @answer(who.port, :reset, @last_ids.get(who) else return)
    :answer_any(port, back, is_reset) => {
      id = @notice_ids.get(@notice_ids.size - 1 - back) else return
      @answer(port, if is_reset { :reset } else { :acknowledgment }, id)
    }
    :toggle_answering(port) => @is_answering[port] = not @is_answering[port]
    :stall(span) => @stall(span.ms)
    :give_one_turn => @give_one_turn()
    :catch_up => @pass(0)
    :pass(span) => @pass(span.ms)
  }

  _ = @checked_deadline()
}

// How many notices go out between two steps. The real loop sends one.
type Pace = none_between | one_between | all_between

type Steps = List<Step> where it.size <= 30

test "the hub sends just what a plain model does" (
  first: [(Asked, Bool); 4],
  steps: Steps,
  pace: Pace,
  starts_written: [Bool; 2],
) {
  set_time_limit(120s)
  var world = World { bench: Bench() }
  for number in 0..2 {
    if starts_written[number] { world.apply(:write(number, :zero)) }
  }

  for n, (asked, is_confirmable) in first {
    world.apply(:register(Who { port: n / 2, token: n % 2 }, asked, is_confirmable))
  }

  // Going round several times reaches the tenth notice and the last attempt.
  for _ in 0..6 {
    for step in steps {
      world.apply(step)
      match pace {
        :none_between => {}
        :one_between => world.give_one_turn()
        :all_between => world.pass(0)
      }
    }
  }

  world.pass(190_000)
}
