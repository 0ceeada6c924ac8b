// Which requests are taken, what the others are told, and what makes no difference to either.
import ../client { observe, put, red_key, summary, with_query }
import ../message { Message }
import ./bench { Bench, not_found }
import ./calls { Call }
import ./display { Display }

// The methods in the order of their codes, from RFC 7252 and RFC 8132.
const methods: [Str; 7] = ["GET", "POST", "PUT", "DELETE", "FETCH", "PATCH", "iPATCH"]

// All that the hub sends, if the red machine's key is `key` and only its own calls have that.
fn replies_and_notices(key: Str, calls: [Call]) -> List<Message> {
  var bench = Bench("red:{key},blue:{client.blue_key}"), sent = List<Message>()
  for call in calls {
    (port, asked) = call.datagram(0, key)
    sent.push(bench.ask(port, asked))
    for (_, notice) in bench.due_notices() { sent.push(notice) }
  }

  sent
}

test "a write with a misspelled lifetime is refused, and changes nothing" {
  var door = Display("state", "idle", ttl: 3)
  door.wait_until(1)
  for query in ["c.ttl=1", "TTL=1", "tll=1", "ttl=60&x"] {
    misspelled = with_query(put("red/state", red_key, "cutting", 0), query)
    expect summary(door.bench.ask(99, misspelled)) == "4.00 a write takes only key and ttl"
  }

  forged = with_query(put("red/state", client.blue_key, "cutting", 0), "tll=1")
  expect summary(door.bench.ask(99, forged)).starts_with("4.01")
  door.wait_until(300)
  expect door.log == ["3 offline?"]

  first = with_query(put("red/hours", red_key, "412", 0), "tll=1")
  expect summary(door.bench.ask(99, first)).starts_with("4.00")
  expect door.bench.read("red/hours") == not_found
}

test "a machine's quota of readings stops only its new ones" {
  var bench = Bench()
  for n in 0..1000 { expect bench.write("red/{n}", "1") == "2.01" }
  expect bench.write("red/extra", "1") == "4.03 this machine has too many readings"
  expect bench.write("red/0", "2") == "2.04"
  expect summary(bench.ask(0, put("blue/extra", client.blue_key, "1", 0))) == "2.01"
}

test "a 4.05 names just the methods that work on some path" {
  var bench = Bench(), working = Set<Text>(), reasons = Set<Text>()
  _ = bench.write("red/state", "idle")
  for at, method in methods {
    for path in ["", "red", "red/", "red/state", "red/state/x"] {
      asked = Message { ..put(path, red_key, "idle", 0), code: u8(at + 1) }
      told = summary(bench.ask(99, asked))
      if told.starts_with("2.") { working.add(method) }
      if told.starts_with("4.05") { reasons.add(told) }
    }
  }

  expect not reasons.is_empty()
  for reason in reasons {
    for method in methods { expect reason.contains(method) == working.has(method) }
  }
}

test "whatever a request holds, it's answered with its id and token" (junk: Message, method: u8) {
  var bench = Bench()
  _ = bench.write("red/temp", "20")
  valid = observe("red/temp?st=1", "t", 0)
  options =
    valid.options + junk.options.map(option => client.option(option.number % 41, option.value))
  response = bench.ask(0, Message { ..valid, code: 1 + method % 4, options, payload: junk.payload })
  expect response.kind == :acknowledgment and response.id == bench.request_id
  expect response.token == ['t'] and response.code >> 5 is 2 | 4 | 5
}

test "nothing that's sent depends on what a machine's key is" (calls: List<Call>) {
  expect replies_and_notices(red_key, calls)
    == replies_and_notices("a-longer-key-that-is-like-no-guess", calls)
}

test "naming the server's host and port changes no reply or notice" (
  calls: List<Call>,
  named: u16,
) {
  var plain = Bench(), naming = Bench()
  for call in calls {
    (port, asked) = call.datagram(0)
    expect naming.ask(port, client.addressed(asked, "workshop", named)) == plain.ask(port, asked)
    expect naming.due_notices() == plain.due_notices()
  }
}
