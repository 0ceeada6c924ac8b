// The whole server, apart from its socket: it's given each datagram, and says what to send.
import net { Peer }
import server/config { Tokens }
import ./machines { Machines }
import ./message { Kind, Message }
import ./message_ids { MessageIds }
import ./reading { Value }
import ./replies { Fingerprint, Replies }
import ./request { OptionName, Refusal, Request, Response, Success }

pub type Hub { machines: Machines, ids: MessageIds, replies: Replies }

pub fn Hub.new(take keys: Tokens) -> Hub {
  Hub { machines: Machines(keys), ids: MessageIds(), replies: Replies() }
}

// Returns the reply, if there is one.
pub fn Hub.receive(edit self, sender: Peer, bytes: [u8], now: MonotonicTime) -> Message? {
  received = message.decode(bytes) catch e {
    return if e is :malformed(kind, id) { rejection(kind, id) } else { none }
  }

  if not request.is_request(received) { return rejection(received.kind, received.id) }

  fingerprint = Fingerprint(sender, bytes)
  if @replies.find(fingerprint, now) is some(earlier) {
    return if received.kind is :confirmable { earlier } else { none }
  }

  reply = try @reply_to_request(sender, received, now)
  @replies.keep(fingerprint, reply, now)
  reply
}

// A confirmable message that can't be used gets a reset, which is also the answer to a ping.
fn rejection(kind: Kind, id: u16) -> Message? {
  if kind is :confirmable { Message { kind: :reset, id } } else { none }
}

fn Hub.reply_to_request(
  edit self,
  sender: Peer,
  received: Message,
  now: MonotonicTime,
) -> Message? {
  // A request that we have no id to answer with is dropped before it takes effect.
  (kind, id) = if received.kind is :confirmable {
    (Kind.acknowledgment, received.id)
  } else {
    (Kind.non_confirmable, @ids.next_for(sender, now) catch _ { return none })
  }

  response = @respond(Request.read(received)) catch refusal {
    // RFC 7252, section 5.4.1, has such a request rejected, and not answered.
    if refusal is :bad_option and received.kind is :non_confirmable {
      return Message { kind: :reset, id: received.id }
    }

    refusal.response()
  }

  response.in_message(kind, id, received.token)
}

fn Hub.respond(edit self, asked: Request) -> Response fails Refusal {
  if asked.method == request.get { return @read(asked) }
  if asked.method == request.put { return @write(asked) }
  fail :bad_method
}

fn Hub.read(self, asked: Request) -> Response fails Refusal {
  value = @machines.value(asked.name()) else fail :not_found
  if asked.accept != request.plain_text { fail :not_acceptable }
  content(value)
}

// A reading can change at any moment, so a copy mustn't be cached.
fn content(value: Value) -> Response {
  Response {
    code: Success.content.code,
    options: [OptionName.content_format.holding(request.plain_text), OptionName.max_age.holding(0)],
    payload: copy value.text.bytes,
  }
}

fn Hub.write(edit self, asked: Request) -> Response fails Refusal {
  name = asked.name()
  key = asked.key() else fail :wrong_key
  allowed = @machines.check_key(name, key) else fail :wrong_key
  if asked.content_format != request.plain_text { fail :bad_format }
  value = Value.read(asked.payload) catch e {
    fail match e {
      :too_long => Refusal.value_too_long
      :not_text => Refusal.not_text
      :empty => Refusal.empty_value
      :number_too_large => Refusal.number_too_large
    }
  }

  Response { code: @machines.write(allowed, value).code }
}
