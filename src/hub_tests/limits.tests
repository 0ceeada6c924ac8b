// Limits, and the crossings that they send.
import ../client { observe, summary }
import ../message { Message }
import ./bench { Bench }
import ./calls { Asked, Sample }
import ./display { Display }

// The first of `values` is there when the display registers, and the rest come a second apart.
fn notices_of(query: Str, values: Str) -> Text {
  written = values.words().list()
  var gadget = Display("temp?{query}", written[0])
  for second in 1..written.size { gadget.write_at(second, written[second]) }
  gadget.wait_until(299)
  gadget.log.join(", ")
}

// What two gadgets are sent each second, while another observer has the query `mine`. One of them
// shares that observer's port, and so its sequence of message ids, which are left out.
fn sent_to_others(mine: Str, theirs: Asked, values: [Sample]) -> List<List<Message>> {
  var bench = Bench(), seconds = List<List<Message>>()
  _ = bench.ask(0, observe("red/temp?{mine}", "mine", 0))
  for port in 0..2 {
    _ = bench.ask(port, observe("red/temp?{theirs.query()}", "{port}", 0))
  }

  for value in values {
    bench.now += 1s
    _ = bench.write("red/temp", value.text)
    var sent = List<Message>()
    for (_, notice) in bench.answered_notices() {
      if notice.token == ['0'] { sent.insert(0, Message { ..notice, id: 0 }) }
      if notice.token == ['1'] { sent.push(notice) }
    }

    seconds.push(sent)
  }

  seconds
}

test "a crossing goes out at once as a check, on the way up and on the way back" {
  expect notices_of("st=2&gt=25", "24.1 24.9 25 25.1 25.7 25.0") == "3 25.1?, 5 25.0?"
}

test "changes that reach the step are still sent, and are measured from a crossing" {
  expect notices_of("st=2&gt=25", "20 22 24 25.5 26 27.4 27.5") == "1 22?, 2 24, 3 25.5?, 6 27.5"
}

test "limits are compared to the nearest millionth, and a jump over both is one crossing" {
  expect notices_of("st=100&c.lt=-0.5&c.gt=0.5", "0 -0.5 -0.5000004 -0.500001 0.6 0.5")
    == "3 -0.500001?, 4 0.6?, 5 0.5?"
}

test "with equal limits, only that number is normal" {
  expect notices_of("lt=5&gt=5&st=1", "5 5.1 5.2 5 4.9") == "1 5.1?, 3 5?, 4 4.9?"
}

test "with no step, every change is sent, but only a crossing has to be a check" {
  expect notices_of("gt=25", "24 24.1 24.2 25.1 25.2") == "1 24.1?, 2 24.2, 3 25.1?, 4 25.2"
}

test "a value that starts past a limit is no crossing, and words are sent whatever the limits" {
  var gadget = Display("temp?st=5&gt=25", "30")
  expect summary(gadget.first_response) == "2.05 30"

  for n, value in ["31", "fault", "26"] { gadget.write_at(n + 1, value) }
  gadget.write_at(4, "26.5", ttl: 1)
  gadget.wait_until(299)
  expect gadget.log == ["2 fault?", "3 26?", "5 offline?"]
}

test "a value that's too large to compare is taken, and counts as words" {
  values = "20 9.9E37 9.9E37 20.1 4e51234 20270108134911 9000000000000 9000000000001"
  expect notices_of("st=2&gt=25", values)
    == "1 9.9E37?, 3 20.1?, 4 4e51234?, 5 20270108134911?, 6 9000000000000?"
}

test "a crossing waits for a quiet period, but sending it again doesn't" {
  var gadget = Display("temp?st=2&gt=25&pmin=5", "24")
  gadget.write_at(1, "25.1")
  gadget.write_at(6, "24.9")
  gadget.wait_until(10, answers: false)
  gadget.wait_until(299)
  expect gadget.log == ["5 25.1?", "10 24.9?", "12 24.9?"]
}

test "each observer has its own limits, and registering again replaces them" {
  var bench = Bench()
  _ = bench.write("red/temp", "24")
  _ = bench.ask(0, observe("red/temp?st=5&gt=25", "a", 0))
  _ = bench.ask(1, observe("red/temp?st=5", "b", 0))
  bench.now += 1s
  _ = bench.write("red/temp", "26")
  expect bench.heard() == ["a 26?"]

  bench.now += 500ms
  expect summary(bench.ask(0, observe("red/temp?st=5&gt=30", "a", 0))) == "2.05 26"
  bench.now += 500ms
  _ = bench.write("red/temp", "24")
  expect bench.heard().is_empty()

  bench.now += 1s
  _ = bench.write("red/temp", "30.5")
  expect bench.heard() == ["a 30.5?", "b 30.5?"]
  bench.now += 299s
  expect bench.heard().is_empty()
}

test "a registration with a bad limit is refused, and leaves no observer" {
  var bench = Bench()
  _ = bench.write("red/temp", "5")
  if each(false, true) { _ = bench.ask(0, observe("red/temp?gt=6", "d", 0)) }
  query = each("gt=x", "gt", "lt=1.0000001", "gt=1&c.gt=2", "lt=5&gt=4", "gt=9.9E37")
  expect summary(bench.ask(0, observe("red/temp?{query}", "d", 0))).starts_with("4.00")
  expect bench.hub.next_deadline() is none
}

test "my limits make no difference to what any other observer is sent" (
  mine: Asked,
  theirs: Asked,
  values: List<Sample>,
) {
  unlimited = Asked { ..mine, lt: none, gt: none }
  expect sent_to_others(mine.query(), theirs, values)
    == sent_to_others(unlimited.query(), theirs, values)
}
