// The terms that claims about the hub use. None of this is built.
part of hub

spec fn response_in(sent: Message) -> Response {
  Response { code: sent.code, options: sent.options, payload: sent.payload }
}

spec fn has_observe(options: [Option]) -> Bool {
  any option in options { option.number == rfc.observe }
}

spec fn has_option(options: [Option], number: Int, value: Int) -> Bool {
  (any option in options { option.number == number })
    and every option in options { option.number != number or big_endian(option.value) == value }
}

spec fn gives_value(told: Response) -> Bool {
  told.code == rfc.content and not told.payload.is_empty()
}

spec fn Hub.is_notice_for(self, to: Observer, told: Response) -> Bool {
  told.code == rfc.content
    and told.payload == to.last.value.text.bytes
    and has_option(told.options, rfc.observe, to.last.observe_number(@epoch))
    and has_option(told.options, rfc.max_age, to.conditions.silence.seconds() + 5)
}

// Only an observer gets an Observe option, with the value that its changes are measured from.
spec fn Hub.is_truthful(self, to: ObserverId, told: Response) -> Bool {
  not has_observe(told.options)
    or (@roster.entry(to) is some(entry) and @is_notice_for(entry.observer, told))
}

spec fn Hub.is_truthful_reply(self, client: Peer, reply: Message) -> Bool {
  @is_truthful(ObserverId { client, token: reply.token }, response_in(reply))
}

// Any value in the response is that of the reading that was asked for.
spec fn Hub.is_current(self, asked: Request, told: Response) -> Bool {
  not gives_value(told)
    or (asked.name() returns named and told.payload == @machines.shown(named).text.bytes)
}

spec fn Hub.is_current_reply(self, received: Message, told: Response) -> Bool {
  not gives_value(told) or (Request.read(received) returns asked and @is_current(asked, told))
}

// Unless it's in an acknowledgment, the response to a registration is a check just if it replaces
// an observation.
spec fn Hub.is_carried_rightly(
  self,
  asker: ObserverId,
  offered: Carrier,
  reply: Message,
  earlier: Roster,
  now: MonotonicTime,
) -> Bool {
  is_check = offered is :non_confirmable(_) and earlier.entry(asker) is not none
  reply.id == offered.id()
    and reply.kind == (if is_check { Kind.confirmable } else { offered.kind() })
    and (not has_observe(reply.options) or @roster.has_responded(asker, reply.kind, reply.id, now))
}

spec fn Hub.can_notify(self, id: ObserverId, now: MonotonicTime) -> Bool {
  @roster.entry(id) is some(entry)
    and entry.observer.is_owed_notice(@machines.shown(entry.name), now)
    and not entry.observer.is_being_checked()
    and not @roster.is_short_of_ids(id.client, now)
}

// A lifetime can't reach past the end of the clock, which is 18,000 years away.
spec fn Hub.holds_nothing_lapsed(self, now: MonotonicTime) -> Bool {
  @machines.is_up_to_date(now) or now == MonotonicTime.distant_future()
}

// Apart from time, only a request with its own machine's key has changed a reading or its lifetime.
// That's a PUT to it, which made it just what that says, or a sign-off, which lapsed it.
spec fn is_fair_change(asked: Request, was: Machines, after: Machines, now: MonotonicTime) -> Bool {
  every name: Name {
    held = after.held(name)
    if held != was.held(name).at(now) {
      asked.machine_query().key is some(key)
        and was.has_verified(key, name.machine)
        and if asked.method == rfc.delete {
          asked.machine() == name.machine and held == was.held(name).lapsed()
        } else {
          asked.method == rfc.put
            and asked.name() returns named
            and named == name
            and is_as_written(held, asked, now)
        }
    }
  }
}

spec fn is_as_written(held: Held, asked: Request, now: MonotonicTime) -> Bool {
  has_only_known_names(asked)
    and Value.read(asked.payload) returns written
    and asked.machine_query().lifetime() returns lifetime
    and held.value == written
    and if lifetime is some(span) { held.lapses_at == now + span } else { held.lapses_at is none }
}
