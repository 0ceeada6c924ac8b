// The replies to recent requests, so that a datagram that arrives twice takes effect once.
import lru { Lru }
import net { Peer }
import sha256
import ./message { Message }
import ./message_ids { exchange_lifetime }
import ./request { Success }

const max_writes = 250_000
const max_others = 50_000

// The whole datagram is compared, and not just its id, since a gadget that restarts may use an id
// again for a different request.
pub type Fingerprint { sender: Peer, digest: [u8; 32] }

pub fn Fingerprint.new(sender: Peer, datagram: [u8]) -> Fingerprint {
  Fingerprint { sender, digest: sha256.sha256(datagram) }
}

// Writes are kept apart, so that a flood from someone with no key can't push them out.
pub type Replies { writes: Lru<Fingerprint, Message>, others: Lru<Fingerprint, Message> }

pub fn Replies.new() -> Replies {
  Replies { writes: Lru(max_writes, max_writes), others: Lru(max_others, max_others) }
}

pub fn Replies.find(edit self, asked: Fingerprint, now: MonotonicTime) -> Message? {
  @writes.get(asked, now) else @others.get(asked, now)
}

pub fn Replies.keep(edit self, asked: Fingerprint, take reply: Message, now: MonotonicTime) {
  is_write = reply.code == Success.created.code or reply.code == Success.changed.code
  edit kept = if is_write { @writes } else { @others }
  _ = kept.put(asked, reply, 1, now + exchange_lifetime)
}
