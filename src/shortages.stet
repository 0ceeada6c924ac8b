// The clients that have used up their message ids, and when each will have more.
import net { Peer }

pub data Shortage { client: Peer, until: MonotonicTime }

// `ends` has the end of each recent shortage, and `history` has every one that there has been.
pub type Shortages {
  ends: Map<Peer, MonotonicTime> = Map(),
  pub readonly history: ProofOnly<List<Shortage>> = proof_only([]),
}
  claim every client, until in @ends { @history.has(Shortage { client, until }) }

pub fn Shortages.new() -> Shortages { Shortages {} }

pub fn Shortages.end_for(self, client: Peer) -> MonotonicTime? { @ends.get(client) }

// A shortage is kept for a second after it ends, while those who waited have their turns.
pub fn Shortages.note(edit self, client: Peer, until: MonotonicTime, now: MonotonicTime) {
  claim @history == old @history + [Shortage { client, until }]
  claim every other, end in @ends {
    if other == client { end == until } else { (old @ends).get(other) == end }
  }

  if not @ends.has(client) { @ends.retain((_, end) => now < end + 1s) }
  @ends[client] = until
  @history = proof_only(@history + [Shortage { client, until }])
}
