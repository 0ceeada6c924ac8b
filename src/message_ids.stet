// Ids for the messages that the server starts. A client drops a message as a duplicate if it has
// seen the id lately, so each client has its own sequence, which never comes round too soon.
import lru { Lru }
import net { Peer }

// How long a message may still be taken for a duplicate (RFC 7252, section 4.8.2).
pub const exchange_lifetime = 247s

const max_clients = 100_000
const block_count = 16
const block_size = 65_536 / block_count

// Ids are reused a block at a time, so that there's no need to keep a time for each.
type Sequence {
  next: u16,
  block_free_at: [MonotonicTime; block_count] = [MonotonicTime.distant_past(); block_count],
}

// The client has had some 60,000 messages within the exchange lifetime.
pub data Exhausted { until: MonotonicTime }

fn Sequence.next_id(edit self, now: MonotonicTime) -> u16 fails Exhausted {
  id = @next
  edit free_at = @block_free_at[id / block_size]
  if id % block_size == 0 and now < free_at { fail Exhausted { until: free_at } }
  free_at = now + exchange_lifetime
  @next +%= 1
  id
}

pub type MessageIds { sequences: Lru<Peer, Sequence> }

pub fn MessageIds.new() -> MessageIds { MessageIds { sequences: Lru(max_clients, max_clients) } }

pub fn MessageIds.next_for(edit self, client: Peer, now: MonotonicTime) -> u16 fails Exhausted {
  // Nobody is told to wait for more than a second.
  claim if fails Exhausted { until } { now < until <= now + 1s }

  if edit @sequences.lookup(client) is some(sequence) { return sequence.next_id(now) }

  // A random start makes it hard to acknowledge a message that went to someone else.
  var fresh = Sequence { next: u16(Random.below(65_536)) }
  id = fresh.next_id(now)
  _ = @sequences.put(client, fresh, 1)
  id
}
