// Which requests are taken, what the others are told, and what makes no difference to either.
import ../client { number_option, observe, put, put_to, red_key, summary, with_option, with_query }
import ../message { Message }
import ./bench { Bench, not_found }
import ./calls { Call }
import ./display { Display }

// The methods in the order of their codes, from RFC 7252 and RFC 8132.
const methods: [Str; 7] = ["GET", "POST", "PUT", "DELETE", "FETCH", "PATCH", "iPATCH"]

// All that the hub sends, if the red machine's key is `key` and only its own calls have that.
fn replies_and_notices(key: Str, calls: [Call]) -> List<Message> {
  var bench = Bench("red:{key},blue:{client.blue_key}"), sent = List<Message>()
  for call in calls {
    (port, asked) = call.datagram(0, key)
    sent.push(bench.ask(port, asked))
    for (_, notice) in bench.due_notices() { sent.push(notice) }
  }

  sent
}

test "the first key that has a value counts, and a bare one gives none" {
  var bench = Bench()
  for (query, value, status, shown) in [
    ("key={red_key}&key=guess", "idle", "2.01", "idle"),
    ("key=guess&key={red_key}", "cutting", "4.01", "idle"),
    ("key", "cutting", "4.01", "idle"),
    ("key&key={red_key}", "paused", "2.04", "paused"),
  ] {
    expect summary(bench.ask(99, put_to("red/state?{query}", value, 0))).starts_with(status)
    expect bench.read("red/state") == "2.05 {shown}"
  }
}

test "a write is refused for its key, and then its parameters, ttl, format and value" {
  var bench = Bench()
  for (query, is_json, told) in [
    ("x=1&ttl=0&key=guess", true, "4.01"),
    ("x=1&ttl=0&key={red_key}", true, "4.00 a write takes only key and ttl"),
    ("ttl=0&key={red_key}", true, "4.00 give ttl"),
    ("key={red_key}", true, "4.15"),
    ("key={red_key}", false, "4.13"),
  ] {
    write = put_to("red/temp?{query}", "x".repeat(257), 0)
    sent = if is_json { with_option(write, 12, [50]) } else { write }
    expect summary(bench.ask(99, sent)).starts_with(told)
  }

  expect bench.read("red/temp") == not_found
}

test "a value's size is in bytes, and includes the whitespace that's dropped" {
  var door = Display("state", "idle")
  door.write_at(1, " idle\n")
  for value in ["x".repeat(256) + "\n", "é".repeat(129)] {
    expect door.bench.write("red/state", value).starts_with("4.13")
  }

  door.write_at(2, "é".repeat(128))
  door.wait_until(300)
  expect door.log == ["2 {"é".repeat(128)}?"]
}

test "a write with a misspelled lifetime is refused, and changes nothing" {
  var door = Display("state", "idle", ttl: 3)
  door.wait_until(1)
  for query in ["c.ttl=1", "TTL=1", "tll=1", "ttl=60&x"] {
    misspelled = with_query(put("red/state", red_key, "cutting", 0), query)
    expect summary(door.bench.ask(99, misspelled)) == "4.00 a write takes only key and ttl"
  }

  forged = with_query(put("red/state", client.blue_key, "cutting", 0), "tll=1")
  expect summary(door.bench.ask(99, forged)).starts_with("4.01")
  door.wait_until(300)
  expect door.log == ["3 offline?"]

  first = with_query(put("red/hours", red_key, "412", 0), "tll=1")
  expect summary(door.bench.ask(99, first)).starts_with("4.00")
  expect door.bench.read("red/hours") == not_found
}

test "a machine's quota of readings stops only its new ones" {
  var bench = Bench()
  for n in 0..1000 { expect bench.write("red/{n}", "1") == "2.01" }
  expect bench.write("red/extra", "1") == "4.03 this machine has too many readings"
  expect bench.write("red/0", "2") == "2.04"
  expect summary(bench.ask(0, put("blue/extra", client.blue_key, "1", 0))) == "2.01"
}

test "a 4.05 names just the methods that work on some path" {
  var bench = Bench(), working = Set<Text>(), reasons = Set<Text>()
  _ = bench.write("red/state", "idle")
  for at, method in methods {
    for path in ["", "red", "red/", "red/state", "red/state/x"] {
      asked = Message { ..put(path, red_key, "idle", 0), code: u8(at + 1) }
      told = summary(bench.ask(99, asked))
      if told.starts_with("2.") { working.add(method) }
      if told.starts_with("4.05") { reasons.add(told) }
    }
  }

  expect not reasons.is_empty()
  for reason in reasons {
    for method in methods { expect reason.contains(method) == working.has(method) }
  }
}

test "only a GET with Observe 0 or 1 affects the observation that has its token" {
  var bench = Bench()
  _ = bench.write("red/temp", "20")
  _ = bench.ask(0, observe("red/temp?st=5", "a", 0))
  for (asked, told) in [
    (client.request(1, "red/temp?st=-1&x", 0, "a"), "2.05 20"),
    (with_option(client.request(1, "red/temp", 0, "a"), 6, [2]), "2.05 20"),
    (with_option(Message { ..put("red/temp", red_key, "21", 0), token: ['a'] }, 6, [1]), "2.04"),
  ] {
    response = bench.ask(0, asked)
    expect summary(response) == told and number_option(response, 6) is none
    expect bench.heard().is_empty()
  }

  _ = bench.write("red/temp", "25")
  expect bench.heard() == ["a 25?"]
}

test "whatever a request holds, it's answered with its id and token" (junk: Message, method: u8) {
  var bench = Bench()
  _ = bench.write("red/temp", "20")
  valid = observe("red/temp?st=1", "t", 0)
  options =
    valid.options + junk.options.map(option => client.option(option.number % 41, option.value))
  response = bench.ask(0, Message { ..valid, code: 1 + method % 4, options, payload: junk.payload })
  expect response.kind == :acknowledgment and response.id == bench.request_id
  expect response.token == ['t'] and response.code >> 5 is 2 | 4 | 5
}

test "nothing that's sent depends on what a machine's key is" (calls: List<Call>) {
  expect replies_and_notices(red_key, calls)
    == replies_and_notices("a-longer-key-that-is-like-no-guess", calls)
}

test "naming the server's host and port changes no reply or notice" (
  calls: List<Call>,
  named: u16,
) {
  var plain = Bench(), naming = Bench()
  for call in calls {
    (port, asked) = call.datagram(0)
    expect naming.ask(port, client.addressed(asked, "workshop", named)) == plain.ask(port, asked)
    expect naming.due_notices() == plain.due_notices()
  }
}
