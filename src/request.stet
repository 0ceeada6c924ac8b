// What a request's options mean, and the responses that a request can get.
import decimal
import ./message { Kind, Message, Option, Token }
import ./reading { Name }

pub const get: u8 = 1
pub const put: u8 = 3
pub const delete: u8 = 4
pub const plain_text = 0  // The only content format here.

// The options that a request may have, with their sizes in bytes (RFC 7252, section 5.10).
pub table OptionName | number: u16 | min_size: Int | max_size: Int | repeats: Bool {
  uri_host           | 3           | 1             | 255           | false
  observe            | 6           | 0             | 3             | false
  uri_port           | 7           | 0             | 2             | false
  uri_path           | 11          | 0             | 255           | true
  content_format     | 12          | 0             | 2             | false
  max_age            | 14          | 0             | 4             | false
  uri_query          | 15          | 0             | 255           | true
  accept             | 17          | 0             | 2             | false
  proxy_uri          | 35          | 1             | 1034          | false
  proxy_scheme       | 39          | 1             | 255           | false
}

// A number is sent big-endian, with no leading zeros.
pub fn OptionName.holding(self, number: u32) -> Option {
  claim result.number == @number and big_endian(result.value) == number
  claim if number < 1 << 24 { result.value.size <= 3 }

  bytes = number.be_bytes()
  Option { number: @number, value: copy bytes[number.leading_zeros() / 8..] }
}

// In a code, the top three bits are the class, so 0x45 is 2.05 and 0x84 is 4.04.
pub table Success | code: u8 {
  created         | 0x41
  deleted         | 0x42
  changed         | 0x44
  content         | 0x45
}

pub table Refusal   | code: u8 | reason: Str {
  not_text          | 0x80     | "text has to be UTF-8"
  empty_value       | 0x80     | "the value is empty"
  unknown_condition | 0x80     | "give each of st, gt, lt, pmin and pmax at most once, and no others"
  bad_step          | 0x80     | "st has to be 0 or more, with at most 6 decimal places"
  bad_limit         | 0x80     | "lt <= gt, and each is a number with at most 6 decimal places"
  bad_period        | 0x80     | "0 <= pmin <= pmax, and 1 <= pmax <= 86400, to the millisecond"
  unknown_parameter | 0x80     | "a write takes only key and ttl"
  bad_lifetime      | 0x80     | "give ttl at most once, from 1 to 86400, to the millisecond"
  wrong_key         | 0x81     | "that isn't this machine's key"
  bad_option        | 0x82     | "an option isn't supported"
  too_many_readings | 0x83     | "this machine has too many readings"
  not_found         | 0x84     | "there's no such reading"
  bad_method        | 0x85     | "use GET or PUT on a reading, or DELETE /machines/NAME to sign off"
  not_acceptable    | 0x86     | "readings are text/plain"
  value_too_long    | 0x8d     | "the value is too long"
  bad_format        | 0x8f     | "readings are text/plain"
  not_a_proxy       | 0xa5     | "this isn't a proxy"
}

pub data Response { code: u8, options: List<Option> = [], payload: List<u8> = [] }

pub fn Response.in_message(take self, kind: Kind, id: u16, token: Token) -> Message {
  Response { code, options, payload } = take self
  Message { kind, id, code, token, options, payload }
}

pub fn Refusal.response(self) -> Response { Response { code: @code, payload: copy @reason.bytes } }

pub data Request {
  method: u8,
  path: List<Text> = [],
  query: List<Text> = [],
  observe: u32? = none,
  content_format: u32 = plain_text,
  accept: u32 = plain_text,
  payload: List<u8> = [],
}

pub fn is_request(received: Message) -> Bool {
  received.kind is :confirmable | :non_confirmable and 1 <= received.code <= 31
}

// A GET's Observe option, which counts even if its other options can't be read.
pub fn observe_in(received: Message) -> u32? {
  if received.code != get { return none }
  option = try received.options.first_where(given => given.number == OptionName.observe.number)
  if recognize(option, is_repeat: false) is none { none } else { number_in(option.value) }
}

pub fn Request.read(received: Message) -> Request fails Refusal {
  claim if succeeds {
    result.method == received.code
      and result.observe == observe_in(received)
      and result.payload == received.payload
  }

  var request = Request {
    method: received.code,
    observe: observe_in(received),
    payload: received.payload,
  }

  for at, option in received.options {
    is_repeat = at > 0 and received.options[at - 1].number == option.number
    name = recognize(option, is_repeat) else {
      // An odd number marks an option that mustn't be ignored.
      if option.number % 2 == 1 { fail :bad_option }
      continue
    }

    match name {
      :uri_path => request.path.push(option.value.utf8() else fail :not_text)
      :uri_query => request.query.push(option.value.utf8() else fail :not_text)
      :content_format => request.content_format = number_in(option.value)
      :accept => request.accept = number_in(option.value)
      :proxy_uri | :proxy_scheme => fail :not_a_proxy
      :observe | :uri_host | :uri_port | :max_age => {}
    }
  }

  request
}

// CoAP treats an option of the wrong size, or one that's wrongly repeated, as an unknown one.
fn recognize(option: Option, is_repeat: Bool) -> OptionName? {
  name = try OptionName.all.first_where(known => known.number == option.number)
  fits = name.min_size <= option.value.size <= name.max_size
  if fits and (name.repeats or not is_repeat) { name } else { none }
}

// `recognize` has limited the option to four bytes.
fn number_in(bytes: [u8]) -> u32 {
  var number = u32(0)
  for byte in bytes { number = (number <<% 8) | u32(byte) }
  number
}

// Every reading is at /machines/MACHINE/READING.
pub fn Request.name(self) -> Name fails Refusal {
  claim if succeeds { @path == ["machines", result.machine, result.reading] }

  ["machines", machine, reading] = @path[..] else fail :not_found
  if reading.is_empty() { fail :not_found }
  Name { machine, reading }
}

// Returns none unless the path is /machines/MACHINE.
pub fn Request.machine(self) -> Str? {
  claim if result is some(named) { @path == ["machines", named] }

  ["machines", machine] = @path[..] else return none
  if machine.is_empty() { none } else { machine }
}

pub type Lifetime = Duration where 1s <= it <= 24h

// What a machine gives in the query of a write or a sign-off, as in ?key=KEY&ttl=30.
pub type MachineQuery {
  pub readonly key: Str? = none,
  ttl: Ttl = :absent,
  has_other_names: Bool = false,
}

type Ttl = absent | given(Str) | bad

// A write has no parameter that its machine could be counting on, and that the server would ignore.
pub spec fn has_only_known_names(asked: Request) -> Bool {
  every parameter in asked.query {
    parameter is "key" | "ttl" or parameter.starts_with("key=") or parameter.starts_with("ttl=")
  }
}

pub fn Request.machine_query(self) -> MachineQuery {
  claim result.has_other_names == not has_only_known_names(self)

  var query = MachineQuery {}
  for parameter in @query {
    (name, given) = parameter.cut('=')
    match name {
      // The first key counts. A bare `key` gives none, and leaves that to a later one.
      "key" => query.key = query.key else given
      "ttl" if query.ttl is :absent and given is some(text) => query.ttl = :given(text)
      "ttl" => query.ttl = :bad  // It's bare, or a second one.
      else => query.has_other_names = true
    }
  }

  query
}

// A write's lifetime. Ignoring its other parameters would turn a misspelled `ttl` into none at all.
pub fn MachineQuery.lifetime(self) -> Lifetime? fails Refusal {
  if @has_other_names { fail :unknown_parameter }
  match @ttl {
    :absent => none
    :given(text) => read_lifetime(text) else fail :bad_lifetime
    :bad => fail :bad_lifetime
  }
}

fn read_lifetime(text: Str) -> Lifetime? { Lifetime.of(try read_seconds(text)) }

pub fn read_seconds(text: Str) -> Duration? { Duration.from_ms(try decimal.read(text, 3)) }
