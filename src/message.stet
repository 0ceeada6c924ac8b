// CoAP's messages, and their bytes (RFC 7252, section 3).
import cursor { Cursor }

const version = 1
const payload_marker = 0xff

pub table Kind    | bits: u8 {
  confirmable     | 0
  non_confirmable | 1
  acknowledgment  | 2
  reset           | 3
}

// A client chooses a token for each request, and every response to that request repeats it.
pub type Token = List<u8> where it.size <= 8

pub type OptionValue = List<u8> where it.size <= 65_535
pub data Option { number: u16, value: OptionValue }

pub data Message {
  kind: Kind,
  id: u16,
  code: u8 = 0,  // A method or a status, or 0 in an empty message.
  token: Token = [],
  options: List<Option> = [],
  payload: List<u8> = [],
}

pub type DecodeError = not_coap | malformed(kind: Kind, id: u16)

pub fn decode(bytes: [u8]) -> Message fails DecodeError {
  id = bytes.be16(2) else fail :not_coap
  if bytes[0] >> 6 != version { fail :not_coap }
  kind = Kind.all[(bytes[0] >> 4) & 3]
  code = bytes[1]
  if code == 0 and bytes.size > 4 { fail :malformed(kind, id) }

  var rest = cursor.new(bytes[4..])
  {
    token = Token.of(copy rest.bytes(bytes[0] & 15)) else fail Malformed {}
    options = read_options(edit rest)
    Message { kind, id, code, token, options, payload: copy rest.rest }
  } catch _ {
    fail :malformed(kind, id)
  }
}

type Malformed {}

// Leaves the cursor at the start of the payload.
fn read_options(edit rest: Cursor) -> List<Option> {
  var options = List<Option>(), number = u16(0)
  while not rest.is_at_end() {
    first = rest.u8()
    if first == payload_marker {
      if rest.is_at_end() { fail Malformed {} }
      break
    }

    delta = read_extended(edit rest, first >> 4)
    size = read_extended(edit rest, first & 15)
    number = number.checked_add(delta) else fail Malformed {}
    options.push(Option { number, value: copy rest.bytes(size) })
  }

  options
}

// An option's delta and size each take four bits, which may say that one or two more bytes follow.
fn read_extended(edit rest: Cursor, nibble: u8) -> u16 {
  match nibble {
    0..=12 => nibble
    13 => u16(rest.u8()) + 13
    14 => rest.be16().checked_add(269) else fail Malformed {}
    else => fail Malformed {}
  }
}

fn nibble_for(number: u16) -> u8 {
  if number < 13 { u8(number) } else if number < 269 { 13 } else { 14 }
}

fn put_extension(edit bytes: List<u8>, number: u16) {
  if number >= 269 {
    bytes.put_be16(number - 269)
  } else if number >= 13 {
    bytes.push(u8(number - 13))
  }
}

pub fn Message.encode(self) -> List<u8> {
  var bytes: List<u8> = [(version << 6) | (@kind.bits << 4) | u8(@token.size), @code]
  bytes.put_be16(@id)
  bytes.extend(@token)

  var previous = u16(0)
  for option in @options.sorted_by(option => option.number) {
    delta = option.number - previous
    size = u16(option.value.size)
    bytes.push((nibble_for(delta) << 4) | nibble_for(size))
    put_extension(edit bytes, delta)
    put_extension(edit bytes, size)
    bytes.extend(option.value)
    previous = option.number
  }

  if not @payload.is_empty() {
    bytes.push(payload_marker)
    bytes.extend(@payload)
  }

  bytes
}
