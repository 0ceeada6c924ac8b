// How the response to a request travels.
import ./message { Kind, Message, Token }
import ./request { Response }

// How long a check's first attempt waits. This is CoAP's default (RFC 7252, section 4.8).
pub type AckTimeout = Duration where 2s <= it <= 3s

// This spreads out the retries of checks that began together.
pub fn random_ack_timeout() -> AckTimeout { 2s + 1ms * Random.below(1000) }

// An acknowledgment has its request's id, and can't be answered. The others have ids of their own.
pub type Carrier =
  | acknowledgment(id: u16)
  | non_confirmable(id: u16)
  | check(id: u16, ack_timeout: AckTimeout)

pub fn Carrier.kind(self) -> Kind {
  match self {
    :acknowledgment(_) => :acknowledgment
    :non_confirmable(_) => :non_confirmable
    :check(..) => :confirmable
  }
}

pub fn Carrier.id(self) -> u16 {
  match self {
    :acknowledgment(id) | :non_confirmable(id) | :check(id, _) => id
  }
}

pub fn Carrier.carrying(self, take response: Response, token: Token) -> Message {
  response.in_message(@kind(), @id(), token)
}
