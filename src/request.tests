fn option(number: u16, value: [u8]) -> Option { Option { number, value: copy value } }

fn read(options: [Option]) -> Request {
  Request.read(Message { kind: :confirmable, id: 1, code: get, options: copy options })
}

test "a request's options are gathered" {
  request = read([
    option(3, "workshop"),
    option(6, []),
    option(11, "machines"),
    option(11, "red"),
    option(11, "temp"),
    option(15, "st=2"),
    option(17, [1, 2]),
  ])

  expect request.name() == Name { machine: "red", reading: "temp" }
  expect request.query == ["st=2"] and request.observe == 0 and request.accept == 258
}

test "an unknown, oversized or repeated option is ignored only if it's elective" {
  expect read([option(4, "tag"), option(6, [0, 0, 0, 0])]) == Request { method: get }
  expect read([option(6, [1]), option(6, [])]).observe == 1
  expect read([option(1, "tag")]) fails :bad_option
  expect read([option(17, [0, 0, 0])]) fails :bad_option
  expect read([option(17, []), option(17, [])]) fails :bad_option
}

expect read([option(35, "coap://elsewhere/")]) fails :not_a_proxy
expect read([option(11, [0xff])]) fails :not_text

test "only a path of the right shape names a reading" {
  path = each("machines", "machines/red", "machines/red/", "machines/red/temp/x", "other/red/temp")
  expect Request {
    method: get,
    path: path.split('/').map(part => copy part),
  }.name() fails :not_found
}

fn write_with(query: Str) -> Request {
  Request { method: put, query: query.split('&').map(part => copy part) }
}

fn key_in(query: Str) -> Text? { write_with(query).machine_query().key }

test key_in {
  "ttl=1&key=k"      => "k"
  "key=a=b"          => "a=b"
  "key=a&key=b"      => "a"
  "key=&key=b"       => ""
  "key&key=b"        => "b"
  "key&keys=a&KEY=b" => none
}

fn lifetime_in(query: Str) -> Duration? { write_with(query).machine_query().lifetime() }

test lifetime_in {
  "key=k"           => none
  "key=k&ttl=1"     => 1s
  "ttl=86400&key=k" => 24h
  "ttl=1.001"       => 1001ms
  "ttl=1e3"         => 1000s
  "key=ttl=5"       => none
}

test "a lifetime that's bad or repeated is refused" {
  query = each("ttl=0", "ttl=-5", "ttl=", "ttl=9e15", "ttl=1e99", "ttl=5=5", "ttl=5&key=k&ttl")
  expect lifetime_in(query) fails :bad_lifetime
}

test "a misspelled lifetime is refused, and not taken for none" {
  query = each("ttls=5", "TTL=", "key=ttl=5&ttls=5&TTL=", "ttl=0&x", "key=k&")
  expect lifetime_in(query) fails :unknown_parameter
}

fn bytes_for(number: u32) -> List<u8> { OptionName.max_age.holding(number).value }

test bytes_for {
  0           => []
  255         => [255]
  256         => [1, 0]
  0xffff_ffff => [255, 255, 255, 255]
}
