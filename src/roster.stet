// Everyone who is observing, and whose turn is next.
import addr { Addr }
import net { Peer }
import ./carrier { Carrier, random_ack_timeout }
import ./conditions { Conditions }
import ./lineup { Entry, Lineup, ObserverId, turn_of }
import ./machines { Machines }
import ./message { Kind }
import ./message_ids { MessageIds, exchange_lifetime }
import ./observer { Action, Observer, Sent, has_id }
import ./reading { Name, Value }
import ./shortages { Shortage, Shortages }

part roster_specs

pub const max_observers = 50_000
pub const max_observers_per_host = 1000

// Any later, a reset may be for another message that has since been given the notice's id.
const reset_window = 3m

// An acknowledgment or a reset has no token, only the id of the message that it answers.
type MessageIndex = Map<(Peer, u16), ObserverId>

fn index_messages(edit index: MessageIndex, id: ObserverId, messages: [Sent]) {
  claim every key: (Peer, u16) {
    is_named = key.0 == id.client and has_id(messages, key.1)
    index.get(key) == if is_named { some(id) } else { (old index).get(key) }
  }

  for sent in messages { index[(id.client, sent.id)] = id }
}

// An old message's id may since have gone to another of the client's observers.
fn unindex_messages(edit index: MessageIndex, id: ObserverId, messages: [Sent]) {
  claim every key: (Peer, u16) {
    is_named = key.0 == id.client and has_id(messages, key.1) and (old index).get(key) == id
    index.get(key) == if is_named { none } else { (old index).get(key) }
  }

  for sent in messages {
    if index.get((id.client, sent.id)) == id { index.swap_remove((id.client, sent.id)) }
  }
}

// The maps index the observers in `lineup`.
pub type Roster {
  lineup: Lineup = Lineup(),
  by_message: MessageIndex = Map(),
  count_by_host: Map<Addr?, Int> = Map(),
  pub readonly count_by_client: Map<Peer, Int> = Map(),
  shortages: Shortages = Shortages(),
}
  // The indexes agree with `lineup`.
  claim every key, id in @by_message {
    key.0 == id.client
      and @lineup.entries.get(id) is some(entry)
      and has_id(entry.observer.messages, key.1)
  }
  claim every host: Addr? {
    (@count_by_host.get(host) else 0) == count_from(host, @lineup.entries)
  }
  claim every client: Peer {
    (@count_by_client.get(client) else 0)
      == @lineup.entries.entry_list().count(pair => pair.key.client == client)
  }
  claim every _, count in @count_by_client { 1 <= count }
  claim @lineup.entries.size <= 50_000 and every _, count in @count_by_host { 1 <= count <= 1000 }
  // A message's id leads to its observer for as long as it can be answered, unless another of the
  // client's observers has the same id.
  claim every method {
    every key, id in old @by_message {
      @by_message.get(key) == id or not @is_answered_by(id, key.0, key.1) or any other: ObserverId {
        other != id
          and (@is_answered_by(other, key.0, key.1)
            or (old self).is_answered_by(other, key.0, key.1))
      }
    }
  }
  claim every method except [wake_next, put_off] { @shortages.history == old @shortages.history }

pub fn Roster.new() -> Roster { Roster {} }

fn host_of(id: ObserverId) -> Addr? { id.client.endpoint()?.address }

// Returns none if it's observing some other reading.
pub fn Roster.observer_of(self, id: ObserverId, name: Name) -> Observer? {
  entry = try @lineup.entries.get(id)
  if entry.name == name { entry.observer } else { none }
}

pub fn Roster.has(self, id: ObserverId) -> Bool { @lineup.entries.has(id) }

// Replaces any observer with the same id, and returns the new one, or none if there's no room.
// `carrier` is what the response will go in.
pub fn Roster.register(
  edit self,
  id: ObserverId,
  name: Name,
  conditions: Conditions,
  current: Value,
  carrier: Carrier,
  now: MonotonicTime,
) -> Observer? {
  claim if result is some(added) {
    @lineup.entries.get(id) == Entry { name, observer: added } and added.last.value == current
  } else {
    not @lineup.entries.has(id)
  }

  claim every other: ObserverId {
    other == id or @lineup.entries.get(other) == (old @lineup.entries).get(other)
  }

  // The observer starts afresh, with what it has just asked for.
  claim if result is some(added) { added.conditions == conditions and added.last.sent_at == now }

  claim if result is not none { @has_responded(id, carrier.kind(), carrier.id(), now) }

  claim if result is some(added) and (old self).entry(id) is some(was) {
    added.last.follows(was.observer.last)
  }

  // Registering again neither adds an observer nor drops one. A new one is refused just at a quota.
  claim if (old @lineup.entries).has(id) {
    result is not none and @lineup.entries.size == (old @lineup.entries).size
  } else {
    (result is none)
      == (old @lineup.entries.size == 50_000
        or count_from(host_of(id), old @lineup.entries) == 1000)
  }

  claim if result is some(added) { @lineup.deadline_of(id) == added.due_at(current) }
  claim @lineup.keeps_deadlines_but(id, old @lineup)

  replaced = @remove(id)
  host_count = @count_by_host.get(host_of(id)) else 0
  if @lineup.entries.size >= max_observers or host_count >= max_observers_per_host { return none }

  added = Observer(conditions, current, now, replaced?.last.stamp, carrier)
  index_messages(edit @by_message, id, added.messages)
  @lineup.add(id, Entry { name, observer: added }, turn_of(added, current, none))
  @count_by_host[host_of(id)] = host_count + 1
  @count_by_client.increment(id.client)
  added
}

pub fn Roster.remove(edit self, id: ObserverId) -> ignorable Observer? {
  claim result == (old self).entry(id)?.observer
  claim if result is none {
    identical(@lineup.entries, old @lineup.entries)
  } else {
    @lineup.entries.size == old @lineup.entries.size - 1
  }

  claim every other: ObserverId {
    @entry(other) == if other == id { none } else { (old self).entry(other) }
  }

  claim @lineup.keeps_deadlines_but(id, old @lineup)

  entry = try @lineup.remove(id)
  unindex_messages(edit @by_message, id, entry.observer.messages)
  lower_count(edit @count_by_host, host_of(id))
  lower_count(edit @count_by_client, id.client)
  entry.observer
}

// A count of 0 isn't kept.
fn lower_count<K: Key>(edit counts: Map<K, Int>, key: K) {
  proved require counts.get(key) is some(kept) and kept >= 1
  claim (counts.get(key) else 0) == ((old counts).get(key) else 0) - 1 and counts.get(key) != 0
  claim every other: K { other == key or counts.get(other) == (old counts).get(other) }

  edit count = counts.get(key) else never
  if count > 1 { count -= 1 } else { counts.swap_remove(key) }
}

pub fn Roster.reading_changed(edit self, name: Name, current: Value) {
  @lineup.set_turns_for(name, current, @shortages)
}

pub fn Roster.acknowledge(
  edit self,
  machines: Machines,
  client: Peer,
  message_id: u16,
  now: MonotonicTime,
) {
  proved require @is_on_schedule(machines)
  claim @is_on_schedule(machines)
  claim if (old self).addressee(client, message_id) is some(id) {
    @entry(id) is some(entry)
      and (old self).entry(id) is some(was)
      and entry.observer.has_taken_answer(was.observer, message_id, now)
  }

  claim every id: ObserverId { @keeps_terms_of(id, old self) }
  claim @lineup.entries.size == old @lineup.entries.size

  // An answer keeps nobody else alive.
  claim every id: ObserverId {
    (old self).addressee(client, message_id) == id or @entry(id) == (old self).entry(id)
  }

  id = @by_message.get((client, message_id)) else return
  edit entry = @lineup.entry(id) else never
  entry.observer.acknowledge(message_id, now)
  @lineup.set_turn(id, turn_of(entry.observer, machines.shown(entry.name), none))
}

// A client resets a notice to say that it's no longer interested.
pub fn Roster.reset(edit self, client: Peer, message_id: u16, now: MonotonicTime) {
  claim if (old self).addressee(client, message_id) is some(id)
      and (old self).entry(id) is some(was) {
    is_recent = any sent in was.observer.messages { sent.id == message_id and now - sent.at < 247s }
    (@entry(id) is none) == (is_recent and now - was.observer.last.sent_at < 3m)
  }

  claim every id: ObserverId {
    (old self).addressee(client, message_id) == id or @entry(id) == (old self).entry(id)
  }

  // A reset that doesn't end an observation leaves it as it was.
  claim every id: ObserverId { @has_kept_or_ended(id, old self) }

  id = @by_message.get((client, message_id)) else return
  entry = @lineup.entries.get(id) else never
  still_has_id =
    entry.observer.messages.any(sent => sent.id == message_id and now - sent.at < exchange_lifetime)
  if still_has_id and now - entry.observer.last.sent_at < reset_window { @remove(id) }
}

pub fn Roster.next_deadline(self) -> MonotonicTime? { @lineup.next_deadline() }

// The observer's last notice, which has to be sent.
pub data Delivery { to: ObserverId, observer: Observer, message_id: u16 }

// Gives a turn to the observer that has been due for longest, if any is due.
pub fn Roster.wake_next(
  edit self,
  machines: Machines,
  edit ids: MessageIds,
  now: MonotonicTime,
) -> Delivery? {
  proved require @is_on_schedule(machines)
  claim @is_on_schedule(machines)
  claim @shortages.history == old @shortages.history
    or any MessageIds.next_for(client: asker) failed exhausted {
      @shortages.history
        == old @shortages.history + [Shortage { client: asker, until: exhausted.until }]
    }

  claim if result is some(sent) {
    @entry(sent.to)?.observer == sent.observer and @is_last_notice(sent.to, sent.message_id)
  }

  claim if result is some(sent) { @has_had_turn(sent.to, old self, machines, now) }

  // A turn that's due is never wasted, and nothing changes if none is.
  claim if (old self).next_deadline() is some(deadline) and deadline <= now {
    result is not none or @has_forgotten_or_put_off(old self)
  } else {
    result is none and identical(self, old self)
  }

  claim @spares_all_but(result?.to, old self, now)

  id = try @lineup.first_due(now)
  fresh_id = some(ids.next_for(id.client, now, @count_by_client)) catch exhausted {
    if @put_off(id, machines, exhausted.until, now) { return none }
    none
  }

  (action, woken) = @wake(id, machines, fresh_id, now)
  match action {
    :wait => none
    :notify | :repeat => {
      message_id = woken.messages.last()?.id else never
      Delivery { to: id, observer: woken, message_id }
    }
    :forget => {
      @remove(id)
      none
    }
  }
}

// Has the observer's turn wait until its client has ids again, or returns false if it can't wait.
fn Roster.put_off(
  edit self,
  id: ObserverId,
  machines: Machines,
  until: MonotonicTime,
  now: MonotonicTime,
) -> Bool {
  proved require @entry(id) is not none and @is_on_schedule(machines)
  claim @is_on_schedule(machines)

  entry = @lineup.entry(id) else never

  // A check can't, since by then its own id could have gone to another notice.
  if entry.observer.is_being_checked() { return false }
  turn = turn_of(entry.observer, machines.shown(entry.name), until)
  @lineup.set_turn(id, turn)
  @shortages.note(id.client, until, now)
  true
}

// Wakes the observer, and brings its messages' ids and its next turn up to date.
fn Roster.wake(
  edit self,
  id: ObserverId,
  machines: Machines,
  fresh_id: u16?,
  now: MonotonicTime,
) -> (Action, Observer) {
  proved require @entry(id) is some(was)
    and (fresh_id is not none or was.observer.is_being_checked())
  proved require @is_on_schedule(machines)
  claim @is_on_schedule(machines) and @differs_only_in(id, old self)

  edit entry = @lineup.entry(id) else never
  current = machines.shown(entry.name)
  unindex_messages(edit @by_message, id, entry.observer.messages)
  action = entry.observer.wake(current, now, fresh_id, random_ack_timeout())
  index_messages(edit @by_message, id, entry.observer.messages)
  woken = copy entry.observer
  @lineup.set_turn(id, turn_of(woken, current, none))
  (action, woken)
}
