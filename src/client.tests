// A client's side of the protocol, for the other tests. The numbers are from the RFCs.
import ./message { Message, Option }

pub const red_key = "red-0123456789abcdef"
pub const blue_key = "blue-0123456789abcdef"
pub const keys_setting = "red:{red_key},blue:{blue_key}"

// `target` is a path under /machines/, and may have a query, as in "red/temp?st=2&pmin=5".
pub fn request(method: u8, target: Str, id: u16, token: Str = "") -> Message {
  (path, query) = target.cut('?')
  options = "machines/{path}".split('/').map(part => option(11, part))
  asked = Message { kind: :confirmable, id, code: method, token: copy token.bytes, options }
  with_query(asked, query else return asked)
}

pub fn option(number: u16, value: [u8]) -> Option { Option { number, value: copy value } }

pub fn with_option(base: Message, number: u16, value: [u8]) -> Message {
  Message { ..base, options: base.options + [option(number, value)] }
}

// Adds parameters after any that it has, as in "ttl=60&x".
pub fn with_query(base: Message, query: Str) -> Message {
  Message { ..base, options: base.options + query.split('&').map(part => option(15, part)) }
}

// Adds Uri-Host and Uri-Port.
pub fn addressed(base: Message, host: Str, port: u16) -> Message {
  with_option(with_option(base, 3, host), 7, port.be_bytes()[port.leading_zeros() / 8..])
}

pub fn get(target: Str, id: u16) -> Message { request(1, target, id) }

pub fn observe(target: Str, token: Str, id: u16) -> Message {
  with_option(request(1, target, id, token), 6, [])
}

pub fn stop_observing(target: Str, token: Str, id: u16) -> Message {
  with_option(request(1, target, id, token), 6, [1])
}

// The query in `target` is all that it has, so that has to give any key.
pub fn put_to(target: Str, value: Str, id: u16) -> Message {
  Message { ..request(3, target, id), payload: copy value.bytes }
}

pub fn put(path: Str, key: Str, value: Str, id: u16) -> Message {
  put_to("{path}?key={key}", value, id)
}

pub fn put_for(ttl: Str, path: Str, key: Str, value: Str, id: u16) -> Message {
  with_query(put(path, key, value, id), "ttl={ttl}")
}

pub fn sign_off(machine: Str, key: Str, id: u16) -> Message {
  request(4, "{machine}?key={key}", id)
}

// Returns the status and the payload, as in "2.05 idle".
pub fn summary(response: Message) -> Text {
  status = "{response.code >> 5}.{(response.code & 31).zero_pad(2)}"
  "{status} {response.payload.utf8_lossy()}".trim()
}

pub fn number_option(response: Message, number: u16) -> Int? {
  found = try response.options.first_where(each_option => each_option.number == number)
  var value = 0
  for byte in found.value { value = value * 256 + byte }
  value
}
