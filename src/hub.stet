// The whole server, apart from its socket: it's given each datagram, and says what to send.
import net { Peer }
import server/auth
import server/config { Tokens }
import ./carrier { Carrier, random_ack_timeout }
import ./conditions { Conditions }
import ./lineup { ObserverId }
import ./machines { Held, Machines }
import ./message { Kind, Message, Option }
import ./message_ids { MessageIds }
import ./observer { Observer }
import ./reading { Name, Value, offline }
import ./replies { Arrival, Fingerprint, Outcome, Replies }
import ./request { OptionName, Refusal, Request, Response, Success, has_only_known_names }
import ./rfc
import ./roster { Roster }

part hub_specs

// The values of the Observe option in a request.
const register = 0
const deregister = 1

// A notice stays fresh a little past the longest silence, so that the next has time to arrive.
const freshness_margin = 5s

pub type Hub {
  epoch: MonotonicTime,
  machines: Machines,
  roster: Roster = Roster(),
  ids: MessageIds = MessageIds(),
  replies: Replies = Replies(),
}
  claim @roster.is_on_schedule(@machines)
  claim every pub method except [receive] { identical(@replies, old @replies) }

// Observe numbers count from `epoch`.
pub fn Hub.new(take keys: Tokens, epoch: MonotonicTime) -> Hub {
  Hub { epoch, machines: Machines(keys) }
}

// When `wake_next` will next have something to do, unless a datagram arrives first.
pub fn Hub.next_deadline(self) -> MonotonicTime? {
  // The server never sleeps while a notice is owed and could be sent.
  claim every id: ObserverId {
    every now: MonotonicTime {
      if @can_notify(id, now) { result is some(deadline) and deadline <= now }
    }
  }

  // Nor past the time to repeat a check, or to give up on it.
  claim every id: ObserverId {
    if @roster.entry(id) is some(entry) and entry.observer.is_being_checked() {
      result is some(deadline) and deadline <= entry.observer.due_at(@machines.shown(entry.name))
    }
  }

  // Nor past the end of a lifetime.
  claim every name: Name {
    if @machines.held(name).lapses_at is some(end) { result is some(deadline) and deadline <= end }
  }

  turn = @roster.next_deadline() else return @machines.next_lapse()
  min(turn, @machines.next_lapse() else turn)
}

// This comes before every turn and datagram, so no value outlives its lifetime in a busy server.
fn Hub.lapse_all_due(edit self, now: MonotonicTime) {
  claim @machines.has_only_aged(old @machines, now) and @machines.has_keys_of(old @machines)
  claim @roster.has_same_observers(old @roster) and identical(@replies, old @replies)
  claim if (old @machines).is_up_to_date(now) { identical(@roster, old @roster) }

  while @machines.lapse_next(now) is some(name) {
    invariant @roster.is_on_schedule(@machines) and @roster.has_same_observers(old @roster)
    invariant every other: Name {
      was = (old @machines).held(other)
      @machines.held(other) == was or @machines.held(other) == was.at(now)
    }

    @roster.reading_changed(name, offline)
  }
}

// Gives one observer its turn, if any is due, and returns what to send to it.
pub fn Hub.wake_next(edit self, now: MonotonicTime) -> (Peer, Message)? {
  claim @machines.has_only_aged(old @machines, now)
  claim if result is some((client, sent)) {
    id = ObserverId { client, token: sent.token }
    @roster.has_had_turn(id, old @roster, @machines, now)
      and @roster.entry(id) is some(entry)
      and @is_notice_for(entry.observer, response_in(sent))
      and sent.kind
        == if entry.observer.is_being_checked() { Kind.confirmable } else { Kind.non_confirmable }
      and @roster.is_last_notice(id, sent.id)
  }

  claim if result is some((client, sent)) {
    @roster.spares_all_but(ObserverId { client, token: sent.token }, old @roster, now)
  } else {
    @roster.spares_all_but(none, old @roster, now)
  }

  // A turn that's due is never wasted, though a lapse may mean that it's no longer due.
  claim if (old @roster).next_deadline() is some(deadline) and deadline <= now {
    result is not none
      or @roster.has_forgotten_or_put_off(old @roster)
      or (not (old @machines).is_up_to_date(now)
        and not (@roster.next_deadline() is some(next) and next <= now))
  }

  @lapse_all_due(now)
  delivery = try @roster.wake_next(@machines, edit @ids, now)
  notice = @notice_for(delivery.observer)
  kind: Kind = if delivery.observer.is_being_checked() { :confirmable } else { :non_confirmable }
  (delivery.to.client, notice.in_message(kind, delivery.message_id, delivery.to.token))
}

// Returns the reply, if there is one.
pub fn Hub.receive(edit self, sender: Peer, bytes: [u8], now: MonotonicTime) -> Message? {
  // What a datagram may do to readings. A copy of a write does nothing to them.
  spec arrival = Arrival { asked: Fingerprint(sender, bytes), at: now }
  claim @holds_nothing_lapsed(now)
  claim @has_changed_readings_fairly(old self, bytes, now)
  claim @has_recorded_any_change(old self, arrival)
  claim if (old @replies).is_recent_write(arrival.asked, now) {
    @machines.has_only_aged(old @machines, now)
  }

  // What it may do to observations. It can't end, renew or answer for another client's.
  claim @roster.differs_only_for(sender, old @roster)
  claim @has_spared_other_tokens(old self, sender, bytes)
  claim @has_told_of_new_terms(old self, result)
  claim @has_ended_checks_fairly(old self, bytes, result, now)
  claim @has_obeyed_any_reset(old self, sender, bytes, now)

  // What its reply means.
  claim if result is some(reply) { @is_truthful_reply(sender, reply) }
  claim if result is some(reply) { @gives_no_old_value(old self, bytes, reply) }
  claim if result is some(reply) { @accepts_writes_rightly(old self, arrival, bytes, reply) }
  claim if result is some(reply) { @can_be_answered(sender, reply) }
  claim if result is some(reply) { @cannot_just_be_lost(old self, sender, bytes, reply, now) }

  @lapse_all_due(now)
  received = message.decode(bytes) catch e {
    return if e is :malformed(kind, id) { rejection(kind, id) } else { none }
  }

  if not request.is_request(received) {
    @take_answer(sender, received, now)
    return rejection(received.kind, received.id)
  }

  fingerprint = Fingerprint(sender, bytes)
  if @replies.find(fingerprint, now) is some(earlier) {
    return @reply_to_copy(sender, received, earlier)
  }

  Handled { outcome, reply } = try @take_request(sender, received, now)
  @replies.keep(fingerprint, outcome, now)
  reply
}

// Only an empty message is an answer to a notice.
fn Hub.take_answer(edit self, sender: Peer, received: Message, now: MonotonicTime) {
  if received.code != 0 { return }
  match received.kind {
    :acknowledgment => @roster.acknowledge(@machines, sender, received.id, now)
    :reset => @roster.reset(sender, received.id, now)
    :confirmable | :non_confirmable => {}
  }
}

// There's no reply if the client has no id left for one.
data Handled { outcome: Outcome, reply: Message? }

// Returns none if the request is dropped, and has had no effect.
fn Hub.take_request(edit self, sender: Peer, received: Message, now: MonotonicTime) -> Handled? {
  proved require @machines.is_up_to_date(now) and request.is_request(received)

  // These are what the proof of `receive` needs. Without them it's much slower.
  spec id = ObserverId { client: sender, token: received.token }
  claim @roster.is_on_schedule(@machines) and @holds_nothing_lapsed(now)
  claim identical(@replies, old @replies) and @roster.differs_only_in(id, old @roster)
  claim @roster.has_kept_or_ended(id, old @roster) or is_notice_to(id, result?.reply)
  claim result?.outcome is some(:written(_))
    or (@machines.reads_like(old @machines)
      and result?.reply?.code is not some(rfc.created | rfc.deleted | rfc.changed))
  claim if result?.reply?.code is some(rfc.created | rfc.changed) {
    Request.read(received) returns asked and has_only_known_names(asked)
  }

  claim if result?.reply is some(reply) {
    @is_truthful_reply(sender, reply)
      and @is_current_reply(received, response_in(reply))
      and @can_be_answered(sender, reply)
  }

  claim if result?.reply is some(reply) and has_observe(reply.options) {
    reply.token == id.token
      and if received.kind is :confirmable {
        reply.kind is :acknowledgment
      } else {
        (old @roster).entry(id) is none
          or (reply.kind is :confirmable and @roster.has_responded(id, reply.kind, reply.id, now))
      }
  }

  claim @machines.reads_like(old @machines)
    or (Request.read(received) returns asked
      and is_fair_change(asked, old @machines, @machines, now))

  asker = ObserverId { client: sender, token: received.token }
  carrier = @carrier_for(sender, received, now)
  if request.observe_in(received) == register {
    // A registration's response counts as a notice, so it can't take effect unanswered.
    (outcome, reply) = @take_registration(asker, received, try carrier, now)
    return Handled { outcome, reply }
  }

  (outcome, response) = @carry_out(asker, received, now)
  offered = carrier else return Handled { outcome, reply: none }
  Handled { outcome, reply: reply_to(received, offered, response) }
}

// A confirmable request is answered in its acknowledgment, and any other needs a new id. Returns
// none if its client has no id left.
fn Hub.carrier_for(edit self, sender: Peer, received: Message, now: MonotonicTime) -> Carrier? {
  if received.kind is :confirmable { return :acknowledgment(received.id) }
  id = @ids.next_for(sender, now, @roster.count_by_client) catch _ { return none }
  :non_confirmable(id)
}

fn reply_to(received: Message, carrier: Carrier, take response: Response) -> Message {
  // RFC 7252, section 5.4.1, has such a request rejected, and not answered.
  if received.kind is :non_confirmable and response.code == Refusal.bad_option.code {
    return Message { kind: :reset, id: received.id }
  }

  carrier.carrying(response, received.token)
}

// A copy has no effect. But it may be from a gadget that has restarted, and will believe the reply.
fn Hub.reply_to_copy(self, sender: Peer, received: Message, earlier: Outcome) -> Message? {
  claim if result is some(reply) { @is_truthful_reply(sender, reply) }
  claim if result is some(reply) {
    received.kind is :confirmable and reply.kind is :acknowledgment
  }

  claim if result is some(reply) {
    @is_current_reply(received, response_in(reply)) or has_observe(reply.options)
  }

  if received.kind is not :confirmable { return none }
  asker = ObserverId { client: sender, token: received.token }
  response = match earlier {
    :fetched => @read_again(asker, Request.read(received)) catch refusal { refusal.response() }
    :written(code) => Response { code }
    :refused(refusal) => refusal.response()
  }

  reply_to(received, :acknowledgment(received.id), response)
}

fn Hub.read_again(self, asker: ObserverId, asked: Request) -> Response fails Refusal {
  if asked.observe == register and @roster.observer_of(asker, asked.name()) is some(observing) {
    return @notice_for(observing)
  }

  content(@read(asked), 0s)
}

// A confirmable message that can't be used gets a reset, which is also the answer to a ping.
fn rejection(kind: Kind, id: u16) -> Message? {
  if kind is :confirmable { Message { kind: :reset, id } } else { none }
}

// Carries out any request but a registration.
fn Hub.carry_out(
  edit self,
  asker: ObserverId,
  received: Message,
  now: MonotonicTime,
) -> (Outcome, Response) {
  proved require @machines.is_up_to_date(now)
  claim @holds_nothing_lapsed(now) and @is_current_reply(received, result.1)
  claim if Request.read(received) returns asked {
    is_fair_change(asked, old @machines, @machines, now)
  } else {
    identical(@machines, old @machines)
  }

  claim not has_observe(result.1.options) and @roster.has_kept_or_ended(asker, old @roster)
  claim result.0 is :written(_)
    or (@machines.reads_like(old @machines)
      and result.1.code is not rfc.created | rfc.deleted | rfc.changed)
  claim if result.1.code is rfc.created | rfc.changed {
    Request.read(received) returns asked and has_only_known_names(asked)
  }

  claim identical(@replies, old @replies) and @roster.differs_only_in(asker, old @roster)

  // A client takes even an error for the end of the observation that it canceled.
  if request.observe_in(received) == deregister { @roster.remove(asker) }
  response = @respond(Request.read(received), now) catch refusal {
    return (:refused(refusal), refusal.response())
  }

  (if received.code == request.get { :fetched } else { :written(response.code) }, response)
}

fn Hub.respond(edit self, asked: Request, now: MonotonicTime) -> Response fails Refusal {
  proved require @machines.is_up_to_date(now)
  claim @holds_nothing_lapsed(now) and is_fair_change(asked, old @machines, @machines, now)
  claim (succeeds and asked.method is rfc.put | rfc.delete) or @machines.reads_like(old @machines)
  claim if succeeds {
    not has_observe(result.options) and @is_current(asked, result)
  }

  claim if succeeds and asked.method == rfc.get { result.code == rfc.content }
  claim if succeeds and result.code is rfc.created | rfc.changed { has_only_known_names(asked) }
  claim @roster.has_same_observers(old @roster)

  if asked.method == request.put { return @write(asked, now) }
  if asked.method == request.delete { return @sign_off(asked, now) }
  if asked.method != request.get { fail :bad_method }
  content(@read(asked), 0s)
}

fn Hub.read(self, asked: Request) -> Value fails Refusal {
  name = asked.name()

  // A display may start before its cutter, but a plain read has to show up a misspelled name.
  is_found = if asked.observe == register {
    @machines.can_be_observed(name)
  } else {
    @machines.value(name) is not none
  }

  if not is_found { fail :not_found }
  if asked.accept != request.plain_text { fail :not_acceptable }
  @machines.shown(name)
}

fn Hub.take_registration(
  edit self,
  asker: ObserverId,
  received: Message,
  offered: Carrier,
  now: MonotonicTime,
) -> (Outcome, Message) {
  proved require request.observe_in(received) == register and offered is not :check(..)
  proved require asker.token == received.token
  claim result.0 is not :written(_) and result.1.code is not rfc.created | rfc.deleted | rfc.changed
  claim @is_current_reply(received, response_in(result.1))
  claim @is_truthful_reply(asker.client, result.1)
  claim @roster.differs_only_in(asker, old @roster)
  claim if has_observe(result.1.options) {
    result.1.token == asker.token
      and @is_carried_rightly(asker, offered, result.1, old @roster, now)
  } else {
    @roster.entry(asker) is none
  }

  reply = @observe(asker, Request.read(received), offered, now) catch refusal {
    // A client takes an error for the end of that token's observation.
    @roster.remove(asker)
    return (:refused(refusal), reply_to(received, offered, refusal.response()))
  }

  (:fetched, reply)
}

// The response goes in `offered`, unless that has to become a check.
fn Hub.observe(
  edit self,
  asker: ObserverId,
  asked: Request,
  offered: Carrier,
  now: MonotonicTime,
) -> Message fails Refusal {
  proved require asked.observe == register and offered is not :check(..)

  // The response is the observer's first notice, and follows the last of the one that it replaces.
  claim if succeeds and @roster.entry(asker) is some(entry) {
    entry.name == asked.name()
      and entry.observer.conditions == Conditions.read(asked.query)
      and entry.observer.last.value == @machines.shown(entry.name)
      and @is_notice_for(entry.observer, response_in(result))
  }

  claim if succeeds and (old @roster).entry(asker) is some(was) {
    @roster.entry(asker) is some(entry) and entry.observer.last.follows(was.observer.last)
  }

  claim if succeeds {
    result.code == rfc.content
      and result.token == asker.token
      and @is_current(asked, response_in(result))
  }

  claim if succeeds {
    has_observe(result.options) == (@roster.entry(asker) is not none)
  }

  claim if succeeds {
    @is_carried_rightly(asker, offered, result, old @roster, now)
  }

  claim @roster.differs_only_in(asker, old @roster)
  claim if fails { identical(@roster, old @roster) }

  // A valid registration is never refused.
  claim if asked.name() returns named and @machines.can_be_observed(named) {
    if asked.accept == rfc.plain_text and Conditions.read(asked.query) succeeds { succeeds }
  }

  current = @read(asked)
  wanted = Conditions.read(asked.query)

  // A replacement ends any check, and nothing else would make up for a lost response.
  carrier: Carrier = match offered {
    :non_confirmable(id) if @roster.has(asker) => :check(id, random_ack_timeout())
    else => offered
  }

  // With no room, the client gets a plain response, as RFC 7641 asks in section 4.1.
  added = @roster.register(asker, asked.name(), wanted, current, carrier, now)
  response = if added is some(observing) { @notice_for(observing) } else { content(current, 0s) }
  carrier.carrying(response, asker.token)
}

fn Hub.notice_for(self, to: Observer) -> Response {
  claim @is_notice_for(to, result)

  var notice = content(to.last.value, to.conditions.silence + freshness_margin)
  notice.options.push(OptionName.observe.holding(to.last.observe_number(@epoch)))
  notice
}

fn content(value: Value, fresh_for: Duration) -> Response {
  proved require 0s <= fresh_for <= conditions.max_silence + freshness_margin

  Response {
    code: Success.content.code,
    options: [
      OptionName.content_format.holding(request.plain_text),
      OptionName.max_age.holding(u32(fresh_for.seconds())),
    ],
    payload: copy value.text.bytes,
  }
}

fn Hub.write(edit self, asked: Request, now: MonotonicTime) -> Response fails Refusal {
  proved require asked.method == request.put and @machines.is_up_to_date(now)
  claim @holds_nothing_lapsed(now) and is_fair_change(asked, old @machines, @machines, now)
  claim (succeeds and result.code is rfc.created | rfc.changed)
    or @machines.reads_like(old @machines)
  claim if succeeds { result.options.is_empty() and has_only_known_names(asked) }
  claim if asked.name() succeeds and asked.machine_query().key is some(given) {
    auth.verify_token_text(text: given) called
  }

  // Without the key, the refusal is always the same. With it, a valid write is taken.
  claim if asked.name() returns named {
    if asked.machine_query().key is some(given)
        and (old @machines).has_verified(given, named.machine) {
      if not has_only_known_names(asked) {
        fails Refusal(refusal) and refusal.code == rfc.bad_request
      } else if asked.content_format == rfc.plain_text
          and Value.read(asked.payload) succeeds
          and asked.machine_query().lifetime() succeeds {
        fails :too_many_readings or (succeeds and is_as_written(@machines.held(named), asked, now))
      }
    } else {
      fails :wrong_key
    }
  }

  name = asked.name()
  query = asked.machine_query()
  key = query.key else fail :wrong_key
  allowed = @machines.check_key(name.machine, key) else fail :wrong_key
  lapses_at = query.lifetime().map(lifetime => now + lifetime)
  if asked.content_format != request.plain_text { fail :bad_format }
  value = Value.read(asked.payload) catch e {
    fail match e {
      :too_long => Refusal.value_too_long
      :not_text => Refusal.not_text
      :empty => Refusal.empty_value
    }
  }

  outcome = @machines.write(allowed, name, value, lapses_at)
  @roster.reading_changed(name, value)
  Response { code: outcome.code }
}

fn Hub.sign_off(edit self, asked: Request, now: MonotonicTime) -> Response fails Refusal {
  proved require asked.method == request.delete and @machines.is_up_to_date(now)
  claim @holds_nothing_lapsed(now) and is_fair_change(asked, old @machines, @machines, now)
  claim if fails { identical(@machines, old @machines) }
  claim if succeeds { result == Response { code: rfc.deleted } }
  claim @roster.has_same_observers(old @roster) and identical(@replies, old @replies)
  claim if asked.machine() is not none and asked.machine_query().key is some(given) {
    auth.verify_token_text(text: given) called
  }

  // Without the key, the refusal is always the same. With it, every lifetime of that machine ends.
  claim if asked.machine() is some(named) {
    if asked.machine_query().key is some(given) and (old @machines).has_verified(given, named) {
      succeeds and every name: Name {
        if name.machine == named { @machines.held(name) == (old @machines).held(name).lapsed() }
      }
    } else {
      fails :wrong_key
    }
  }

  machine = asked.machine() else fail :bad_method
  key = asked.machine_query().key else fail :wrong_key
  allowed = @machines.check_key(machine, key) else fail :wrong_key
  @machines.end_lifetimes(allowed, now)
  @lapse_all_due(now)
  Response { code: Success.deleted.code }
}
