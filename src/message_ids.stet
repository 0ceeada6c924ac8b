// Ids for the messages that the server starts. A client drops a message as a duplicate if it has
// seen the id lately, so each client has its own sequence, which never comes round too soon.
import lru { Lru }
import net { Peer }

// How long a message may still be taken for a duplicate (RFC 7252, section 4.8.2).
pub const exchange_lifetime = 247s

// A client earns ids each second, and may save some up. If it could spend them all at once, it
// would then hear nothing for minutes.
const ids_per_second = 250
const max_spare = 3000

type Spare = Int where 0 <= it <= max_spare

type Sequence {
  next: u16,
  topped_up_at: MonotonicTime,
  spare: Spare = max_spare,
  given_at: ProofOnly<List<MonotonicTime>> = proof_only([]),
}
  // Since any id was given, no more have been given or saved than had been saved or were earned.
  claim every at in 0..@given_at.size {
    (@given_at.size - at + @spare - max_spare - ids_per_second) * (1_000_000 / ids_per_second)
      <= (@topped_up_at - @given_at[at]).micros()
  }

// The client has no more ids in this second.
pub data Exhausted { until: MonotonicTime }

// The clock stops at its end, which is 18,000 years away.
spec fn is_within_a_second(until: MonotonicTime, now: MonotonicTime) -> Bool {
  now < until <= now + 1s or (now == MonotonicTime.distant_future() and until == now)
}

fn Sequence.next_id(edit self, now: MonotonicTime) -> u16 fails Exhausted {
  claim if fails Exhausted { until } { is_within_a_second(until, now) }
  claim if now - old @topped_up_at >= 1s { succeeds }
  claim @topped_up_at <= max(now, old @topped_up_at)
  claim if succeeds {
    result == old @next and @next == result +% 1 and @given_at == old @given_at + [now]
  } else {
    @next == old @next and @given_at == old @given_at
  }

  // An id comes round again after 65,536 others, and by then it can't be taken for a duplicate.
  claim if succeeds and now >= old @topped_up_at and @given_at.size > 65_536 {
    now - @given_at[@given_at.size - 1 - 65_536] >= 247s
  }

  seconds = (now - @topped_up_at).seconds()
  if seconds > 0 {
    @spare = min(max_spare, @spare + seconds * ids_per_second)
    @topped_up_at += 1s * seconds
  }

  if @spare == 0 { fail Exhausted { until: min(@topped_up_at, now) + 1s } }
  @spare -= 1
  @given_at = proof_only(@given_at + [now])
  replace(edit @next, @next +% 1)
}

pub type MessageIds { sequences: Lru<Peer, Sequence> }

pub fn MessageIds.new(max_clients: Size = 100_000) -> MessageIds {
  MessageIds { sequences: Lru(max_clients, max_clients) }
}

// The clients in `observing` keep their sequences, so there have to be fewer than `max_clients`.
pub fn MessageIds.next_for(
  edit self,
  client: Peer,
  now: MonotonicTime,
  observing: Map<Peer, Int>,
) -> u16 fails Exhausted {
  // Nobody is told to wait for more than a second.
  claim if fails Exhausted { until } { is_within_a_second(until, now) }

  if edit @sequences.lookup(client) is some(sequence) { return sequence.next_id(now) }

  // A random start makes it hard to acknowledge a message that went to someone else.
  var fresh = Sequence { next: u16(Random.below(65_536)), topped_up_at: now }
  id = fresh.next_id(now)
  @make_room(observing)
  _ = @sequences.put(client, fresh, 1)
  id
}

fn MessageIds.make_room(edit self, observing: Map<Peer, Int>) {
  if @sequences.size() < @sequences.max_entries { return }
  for _ in 0..=observing.size {
    (oldest, sequence) = @sequences.pop_oldest() else return
    if not observing.has(oldest) { return }
    _ = @sequences.put(oldest, sequence, 1)
  }
}
