// What came of recent requests, so that a datagram that arrives twice takes effect once.
import net { Peer }
import sha256
import ./message_ids { exchange_lifetime }
import ./request { Refusal }

const max_writes = 250_000
const max_others = 50_000

// The whole datagram is compared, and not just its id, since a gadget that restarts may use an id
// again for a different request.
pub type Fingerprint { sender: Peer, digest: [u8; 32] }

pub fn Fingerprint.new(sender: Peer, datagram: [u8]) -> Fingerprint {
  Fingerprint { sender, digest: sha256.sha256(datagram) }
}

pub data Arrival { asked: Fingerprint, at: MonotonicTime }

// This holds no reading's value, which could be out of date by the time that a copy arrives.
pub type Outcome = fetched | written(code: u8) | refused(Refusal)

// `number` counts the requests that came before this one.
data Kept { outcome: Outcome, until: MonotonicTime, number: Int }

// The outcomes of the latest `capacity` requests. `order` has those requests, oldest first.
type Latest {
  capacity: Size,
  kept: Map<Fingerprint, Kept> = Map(),
  order: Deque<Fingerprint> = Deque(),
  count: Int = 0,
  history: ProofOnly<List<Arrival>> = proof_only([]),
}
  claim @count == @history.size and @order.size == min(@count, @capacity)
  claim every number in @count - @order.size..@count {
    @kept.get(@history[number].asked) is some(kept)
      and kept.number >= number
      and kept.until >= @history[number].at + exchange_lifetime
  }
  // Nothing else is kept.
  claim every asked, kept in @kept {
    @order.items().get(kept.number - (@count - @order.size)) == asked
  }

fn Latest.find(self, asked: Fingerprint, now: MonotonicTime) -> Outcome? {
  kept = try @kept.get(asked)
  if now < kept.until { kept.outcome } else { none }
}

fn Latest.keep(edit self, asked: Fingerprint, outcome: Outcome, now: MonotonicTime) {
  proved require @find(asked, now) is none
  claim @history == old @history + [Arrival { asked, at: now }] and @capacity == old @capacity

  @kept[asked] = Kept { outcome, until: now + exchange_lifetime, number: @count }
  @order.push_back(asked)
  @count += 1
  @history = proof_only(@history + [Arrival { asked, at: now }])
  if @order.size <= @capacity { return }

  // The oldest request may have expired, and then come again.
  oldest = @order.pop_front() else never
  if @kept.get(oldest) is some(kept) and kept.number < @count - @capacity {
    @kept.swap_remove(oldest)
  }
}

// Writes are kept apart, so that a flood from someone with no key can't push them out.
pub type Replies { writes: Latest, others: Latest }
  claim @writes.capacity == max_writes

// Every write that has been accepted, oldest first.
pub spec fn Replies.accepted_writes(self) -> [Arrival] { @writes.history }

pub spec fn Replies.is_recent_write(self, asked: Fingerprint, now: MonotonicTime) -> Bool {
  writes = @accepted_writes()
  any number in max(0, writes.size - 250_000)..writes.size {
    writes[number].asked == asked and now < writes[number].at + 247s
  }
}

pub fn Replies.new() -> Replies {
  Replies { writes: Latest { capacity: max_writes }, others: Latest { capacity: max_others } }
}

pub fn Replies.find(self, asked: Fingerprint, now: MonotonicTime) -> Outcome? {
  claim if @is_recent_write(asked, now) { result is not none }

  @writes.find(asked, now) else @others.find(asked, now)
}

pub fn Replies.keep(edit self, asked: Fingerprint, outcome: Outcome, now: MonotonicTime) {
  proved require @find(asked, now) is none
  claim @accepted_writes()
    == if outcome is :written(_) {
      (old self).accepted_writes() + [Arrival { asked, at: now }]
    } else {
      (old self).accepted_writes()
    }

  edit latest = if outcome is :written(_) { @writes } else { @others }
  latest.keep(asked, outcome, now)
}
