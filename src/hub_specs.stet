// The terms that claims about the hub use. None of this is built.
part of hub

spec fn response_in(sent: Message) -> Response {
  Response { code: sent.code, options: sent.options, payload: sent.payload }
}

spec fn has_observe(options: [Option]) -> Bool {
  any option in options { option.number == rfc.observe }
}

spec fn has_option(options: [Option], number: Int, value: Int) -> Bool {
  (any option in options { option.number == number })
    and every option in options { option.number != number or big_endian(option.value) == value }
}

spec fn gives_value(told: Response) -> Bool {
  told.code == rfc.content and not told.payload.is_empty()
}

spec fn Hub.is_notice_for(self, to: Observer, told: Response) -> Bool {
  told.code == rfc.content
    and told.payload == to.last.value.text.bytes
    and has_option(told.options, rfc.observe, to.last.observe_number(@epoch))
    and has_option(told.options, rfc.max_age, to.conditions.silence.seconds() + 5)
}

// Only an observer gets an Observe option, with the value that its changes are measured from.
spec fn Hub.is_truthful(self, to: ObserverId, told: Response) -> Bool {
  not has_observe(told.options)
    or (@roster.entry(to) is some(entry) and @is_notice_for(entry.observer, told))
}

spec fn Hub.is_truthful_reply(self, client: Peer, reply: Message) -> Bool {
  @is_truthful(ObserverId { client, token: reply.token }, response_in(reply))
}

// Any value in the response is that of the reading that was asked for.
spec fn Hub.is_current(self, asked: Request, told: Response) -> Bool {
  not gives_value(told)
    or (asked.name() returns named and told.payload == @machines.shown(named).text.bytes)
}

spec fn Hub.is_current_reply(self, received: Message, told: Response) -> Bool {
  not gives_value(told) or (Request.read(received) returns asked and @is_current(asked, told))
}

// Unless it's in an acknowledgment, the response to a registration is a check just if it replaces
// an observation.
spec fn Hub.is_carried_rightly(
  self,
  asker: ObserverId,
  offered: Carrier,
  reply: Message,
  earlier: Roster,
  now: MonotonicTime,
) -> Bool {
  is_check = offered is :non_confirmable(_) and earlier.entry(asker) is not none
  reply.id == offered.id()
    and reply.kind == (if is_check { Kind.confirmable } else { offered.kind() })
    and (not has_observe(reply.options) or @roster.has_responded(asker, reply.kind, reply.id, now))
}

spec fn Hub.can_notify(self, id: ObserverId, now: MonotonicTime) -> Bool {
  @roster.entry(id) is some(entry)
    and entry.observer.is_owed_notice(@machines.shown(entry.name), now)
    and not entry.observer.is_being_checked()
    and not @roster.is_short_of_ids(id.client, now)
}

// A lifetime can't reach past the end of the clock, which is 18,000 years away.
spec fn Hub.holds_nothing_lapsed(self, now: MonotonicTime) -> Bool {
  @machines.is_up_to_date(now) or now == MonotonicTime.distant_future()
}

// Apart from time, only a request with its own machine's key has changed a reading or its lifetime.
// That's a PUT to it, which made it just what that says, or a sign-off, which lapsed it.
spec fn is_fair_change(asked: Request, was: Machines, after: Machines, now: MonotonicTime) -> Bool {
  every name: Name {
    held = after.held(name)
    if held != was.held(name).at(now) {
      asked.machine_query().key is some(key)
        and was.has_verified(key, name.machine)
        and if asked.method == rfc.delete {
          asked.machine() == name.machine and held == was.held(name).lapsed()
        } else {
          asked.method == rfc.put
            and asked.name() returns named
            and named == name
            and is_as_written(held, asked, now)
        }
    }
  }
}

spec fn is_as_written(held: Held, asked: Request, now: MonotonicTime) -> Bool {
  has_only_known_names(asked)
    and Value.read(asked.payload) returns written
    and asked.machine_query().lifetime() returns lifetime
    and held.value == written
    and if lifetime is some(span) { held.lapses_at == now + span } else { held.lapses_at is none }
}

// The rest are the promises of `receive`. `earlier` is the hub before `bytes` arrived from
// `sender`.

spec fn Hub.has_changed_readings_fairly(
  self,
  earlier: Hub,
  bytes: [u8],
  now: MonotonicTime,
) -> Bool {
  @machines.has_only_aged(earlier.machines, now)
    or (message.decode(bytes) returns decoded
      and Request.read(decoded) returns asked
      and is_fair_change(asked, earlier.machines, @machines, now))
}

spec fn Hub.has_recorded(self, earlier: Hub, arrival: Arrival) -> Bool {
  @replies.accepted_writes() == earlier.replies.accepted_writes() + [arrival]
}

// Whatever changes a reading goes on record, so that its copies are known.
spec fn Hub.has_recorded_any_change(self, earlier: Hub, arrival: Arrival) -> Bool {
  @has_recorded(earlier, arrival)
    or (@replies.accepted_writes() == earlier.replies.accepted_writes()
      and @machines.has_only_aged(earlier.machines, arrival.at))
}

// A request leaves the observations with other tokens alone.
spec fn Hub.has_spared_other_tokens(self, earlier: Hub, sender: Peer, bytes: [u8]) -> Bool {
  if message.decode(bytes) returns decoded and decoded.code != rfc.empty {
    @roster.differs_only_in(ObserverId { client: sender, token: decoded.token }, earlier.roster)
  }
}

spec fn is_notice_to(id: ObserverId, sent: Message?) -> Bool {
  sent is some(reply) and reply.token == id.token and has_observe(reply.options)
}

// What an observer's changes are measured from never moves unless the reply tells it so.
spec fn Hub.has_told_of_new_terms(self, earlier: Hub, reply: Message?) -> Bool {
  every id: ObserverId {
    @roster.keeps_terms_of(id, earlier.roster) or is_notice_to(id, reply)
  }
}

// While an observation lasts, only an acknowledgment that isn't outdated can end its check.
spec fn Hub.has_ended_checks_fairly(
  self,
  earlier: Hub,
  bytes: [u8],
  reply: Message?,
  now: MonotonicTime,
) -> Bool {
  every id: ObserverId {
    if earlier.roster.entry(id) is some(was) and @roster.entry(id) is some(entry) {
      entry == was
        or is_notice_to(id, reply)
        or (message.decode(bytes) returns decoded
          and decoded.kind is :acknowledgment
          and entry.observer.has_taken_answer(was.observer, decoded.id, now))
    }
  }
}

// A prompt reset to an observer's last notice ends that observation, and no other.
spec fn Hub.has_obeyed_any_reset(
  self,
  earlier: Hub,
  sender: Peer,
  bytes: [u8],
  now: MonotonicTime,
) -> Bool {
  if message.decode(bytes) returns decoded
      and decoded.kind is :reset
      and decoded.code == rfc.empty {
    every id: ObserverId {
      if id.client == sender
          and earlier.roster.is_last_notice(id, decoded.id)
          and earlier.roster.entry(id) is some(was)
          and now - was.observer.last.sent_at < 3m {
        @roster.entry(id) is none and @roster.differs_only_in(id, earlier.roster)
      }
    }
  }
}

// A reply has its reading's current value, unless it only repeats an observer's last notice.
spec fn Hub.gives_no_old_value(self, earlier: Hub, bytes: [u8], reply: Message) -> Bool {
  not gives_value(response_in(reply))
    or (message.decode(bytes) returns decoded and @is_current_reply(decoded, response_in(reply)))
    or (has_observe(reply.options) and @roster.has_same_observers(earlier.roster))
}

// A new write or sign-off that's accepted goes on record even if it changes nothing, since its copy
// might later. And no write is accepted with a parameter that the server doesn't know.
spec fn Hub.accepts_writes_rightly(
  self,
  earlier: Hub,
  arrival: Arrival,
  bytes: [u8],
  reply: Message,
) -> Bool {
  if earlier.replies.find(arrival.asked, arrival.at) is not none { return true }
  match reply.code {
    rfc.created | rfc.changed => @has_recorded(earlier, arrival)
      and message.decode(bytes) returns decoded
      and Request.read(decoded) returns asked
      and has_only_known_names(asked)
    rfc.deleted => @has_recorded(earlier, arrival)
    else => true
  }
}

// A reply that counts as a notice can be answered like any other, unless it's an acknowledgment.
spec fn Hub.can_be_answered(self, sender: Peer, reply: Message) -> Bool {
  not has_observe(reply.options)
    or reply.kind is :acknowledgment
    or @roster.is_last_notice(ObserverId { client: sender, token: reply.token }, reply.id)
}

// A reply that replaces an observation is either an acknowledgment, without which the gadget asks
// again, or the first attempt of a new check.
spec fn Hub.cannot_just_be_lost(
  self,
  earlier: Hub,
  sender: Peer,
  bytes: [u8],
  reply: Message,
  now: MonotonicTime,
) -> Bool {
  id = ObserverId { client: sender, token: reply.token }
  not has_observe(reply.options)
    or earlier.roster.entry(id) is none
    or (message.decode(bytes) returns decoded
      and decoded.kind is :confirmable
      and reply.kind is :acknowledgment)
    or (reply.kind is :confirmable
      and @roster.entry(id) is some(entry)
      and entry.observer.has_begun_check(reply.id, now))
}
