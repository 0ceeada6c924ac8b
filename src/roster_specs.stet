// The terms that claims about the roster use. None of this is built.
part of roster

pub spec fn Roster.entry(self, id: ObserverId) -> Entry? { @lineup.entries.get(id) }

spec fn count_from(host: Addr?, entries: Map<ObserverId, Entry>) -> Int {
  entries.entry_list().count(pair => host_of(pair.key) == host)
}

// Every observer has a timer at its due time, or else at the end of its client's shortage of ids.
pub spec fn Roster.is_on_schedule(self, machines: Machines) -> Bool {
  every id, entry in @lineup.entries {
    current = machines.shown(entry.name)
    @lineup.deadline_of(id) is some(deadline)
      and if deadline > entry.observer.due_at(current) and not entry.observer.is_being_checked() {
        @shortages.history.has(Shortage { client: id.client, until: deadline })
      } else {
        deadline == entry.observer.due_at(current)
      }
  }
}

pub spec fn Roster.is_short_of_ids(self, client: Peer, now: MonotonicTime) -> Bool {
  any shortage in @shortages.history { shortage.client == client and now < shortage.until }
}

// Whom an acknowledgment or a reset would be taken to come from.
pub spec fn Roster.addressee(self, client: Peer, message_id: u16) -> ObserverId? {
  @by_message.get((client, message_id))
}

spec fn Roster.is_answered_by(self, id: ObserverId, client: Peer, message_id: u16) -> Bool {
  id.client == client and @entry(id) is some(entry) and has_id(entry.observer.messages, message_id)
}

// The observer's last notice had this id, and an answer with it would be taken for that observer's.
pub spec fn Roster.is_last_notice(self, id: ObserverId, message_id: u16) -> Bool {
  @addressee(id.client, message_id) == id
    and @entry(id) is some(entry)
    and entry.observer.messages.last() is some(latest)
    and latest.id == message_id
    and latest.at == entry.observer.last.sent_at
}

pub spec fn Roster.has_same_observers(self, earlier: Roster) -> Bool {
  identical(@lineup.entries, earlier.lineup.entries)
    and @shortages.history == earlier.shortages.history
}

pub spec fn Roster.differs_only_for(self, client: Peer, earlier: Roster) -> Bool {
  every id: ObserverId { id.client == client or @entry(id) == earlier.entry(id) }
}

pub spec fn Roster.differs_only_in(self, id: ObserverId, earlier: Roster) -> Bool {
  every other: ObserverId { other == id or @entry(other) == earlier.entry(other) }
}

// It hasn't begun, been given other conditions, or been counted as notified. It may have ended.
pub spec fn Roster.keeps_terms_of(self, id: ObserverId, earlier: Roster) -> Bool {
  entry = @entry(id) else return true
  earlier.entry(id) is some(was)
    and entry.name == was.name
    and entry.observer.conditions == was.observer.conditions
    and entry.observer.last == was.observer.last
}

pub spec fn Roster.has_kept_or_ended(self, id: ObserverId, earlier: Roster) -> Bool {
  @entry(id) is none or @entry(id) == earlier.entry(id)
}

// The response to a registration can be answered unless it's in an acknowledgment. The observer
// awaits an answer just if it's confirmable.
pub spec fn Roster.has_responded(
  self,
  id: ObserverId,
  kind: Kind,
  message_id: u16,
  now: MonotonicTime,
) -> Bool {
  @entry(id) is some(entry)
    and (kind is :acknowledgment or @is_last_notice(id, message_id))
    and if kind is :confirmable {
      entry.observer.has_begun_check(message_id, now)
    } else {
      not entry.observer.is_being_checked()
    }
}

// The observer was owed the current value and now has it, or else its check is being repeated.
pub spec fn Roster.has_had_turn(
  self,
  id: ObserverId,
  earlier: Roster,
  machines: Machines,
  now: MonotonicTime,
) -> Bool {
  was = earlier.entry(id) else return false
  entry = @entry(id) else return false
  current = machines.shown(was.name)
  last = entry.observer.last
  is_new = was.observer.is_owed_notice(current, now)
    and last.value == current
    and last.sent_at == now
    and last.follows(was.observer.last)
  is_repeat = was.observer.is_being_checked() and last == was.observer.last
  entry.name == was.name
    and entry.observer.conditions == was.observer.conditions
    and (is_new or is_repeat)
    and entry.observer.insists_on_state(was.observer)
}

// Nobody else counts as notified, and nobody is dropped before their fifth attempt runs out.
pub spec fn Roster.spares_all_but(
  self,
  notified: ObserverId?,
  earlier: Roster,
  now: MonotonicTime,
) -> Bool {
  every id, was in earlier.lineup.entries {
    notified == id or @entry(id) == was or (@entry(id) is none and was.observer.has_run_out(now))
  }
}

pub spec fn Roster.has_forgotten_or_put_off(self, earlier: Roster) -> Bool {
  @lineup.entries.size < earlier.lineup.entries.size
    or @shortages.history.size > earlier.shortages.history.size
}
