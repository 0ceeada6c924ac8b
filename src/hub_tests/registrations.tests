// Registering, registering again, and the ways that an observation ends.
import ../client { number_option, observe, summary }
import ../message { Kind, Message, Option }
import ./bench { Bench, not_found, peer }
import ./display { Display }

// It has missed "1 cutting?", and the response "2 cutting?" to registering again.
fn unlucky_display() -> Display {
  var door = Display("state", "idle")
  door.write_at(1, "cutting", answers: false)
  door.register_at(2, :non_confirmable, answers: false)
  door
}

// Registers for one of red's readings from port 0, and returns the response.
fn Bench.register(edit self, target: Str, token: Str, kind: Kind = :confirmable) -> Message {
  @ask(0, Message { ..observe("red/{target}", token, 0), kind })
}

// Writes one of red's readings a second later, and returns who is told of it.
fn Bench.heard_of(edit self, reading: Str, value: Str) -> List<Text> {
  @now += 1s
  _ = @write("red/{reading}", value)
  @heard()
}

test "the response to registering again non-confirmably is sent until it's answered" {
  var door = unlucky_display()
  door.wait_until(60)
  expect door.log == ["1 cutting?", "2 cutting?", "4 cutting?"]
  expect door.notices[2] == door.notices[1] and number_option(door.notices[1], 6) is not none
}

test "that response has five attempts of its own, which an answer to the old check doesn't end" {
  var door = unlucky_display()
  if each(false, true) { door.answer_at(3, 0) }
  door.write_at(100, "idle", answers: false)
  door.wait_until(500, answers: false)
  expect door.log == [1, 2, 4, 8, 16, 32].map(second => "{second} cutting?")
}

test "a late answer to that response doesn't stand for the change of state that a retry carried" {
  var door = unlucky_display()
  door.write_at(3, "paused", answers: false)
  door.answer_at(5, 1)
  door.wait_until(300)
  expect door.log[1..] == ["2 cutting?", "4 paused?", "7 paused?"]
}

test "only a non-confirmable registration that replaces an observation gets a check" {
  var gadget = Display("temp?st=1", "20", kind: :non_confirmable)
  expect summary(gadget.first_response) == "2.05 20"
  gadget.register_at(1, :non_confirmable)
  gadget.write_at(2, "21")
  gadget.register_at(3, :confirmable)
  gadget.write_at(4, "22")
  gadget.wait_until(300)
  expect gadget.log == ["1 20?", "2 21", "3 21", "4 22?"]
  expect gadget.first_response.kind == :non_confirmable
    and gadget.notices[2].kind == :acknowledgment
}

test "taking over a token for another reading gets a check, but a refusal isn't one" {
  var bench = Bench()
  _ = bench.write("red/state", "idle")
  _ = bench.write("red/temp", "20")
  _ = bench.register("state", "a")
  response = bench.register("temp", "a", :non_confirmable)
  expect response.kind == :confirmable
  expect summary(response) == "2.05 20" and number_option(response, 6) is not none
  bench.answer(peer(0), :acknowledgment, response.id)
  expect bench.heard_of("state", "cutting").is_empty()
  expect bench.heard_of("temp", "21") == ["a 21"]

  refusal = bench.register("temp?st=-1", "a", :non_confirmable)
  expect refusal.kind == :non_confirmable and summary(refusal).starts_with("4.00")
  expect bench.heard_of("temp", "22").is_empty()
}

test "at its quota, a host's renewal gets a check, and a new observer doesn't" {
  var bench = Bench()
  _ = bench.write("red/temp", "20")
  for token in 0..1000 { _ = bench.register("temp", "{token}") }
  refused = bench.register("temp", "new", :non_confirmable)
  expect refused.kind == :non_confirmable and summary(refused) == "2.05 20"
  expect number_option(refused, 14) == 0 and number_option(refused, 6) is none

  renewed = bench.register("temp", "0", :non_confirmable)
  expect renewed.kind == :confirmable and number_option(renewed, 6) is not none
  bench.answer(peer(0), :acknowledgment, renewed.id)

  _ = bench.ask(0, client.stop_observing("red/temp", "1", 0))
  admitted = bench.register("temp", "new", :non_confirmable)
  expect admitted.kind == :non_confirmable and number_option(admitted, 6) is not none
}

test "observers still hear of their own readings after others have left or moved" {
  var bench = Bench()
  for path in ["red/x", "red/y"] { _ = bench.write(path, "0") }
  for (token, reading) in [("a", "x"), ("b", "y"), ("c", "x"), ("d", "y")] {
    _ = bench.register(reading, token)
  }

  _ = bench.ask(0, client.stop_observing("red/x", "a", 0))
  _ = bench.register("x", "b")
  expect bench.heard_of("x", "1") == ["b 1?", "c 1?"]
  expect bench.heard_of("y", "2") == ["d 2?"]
}

test "an acknowledgment of a response that wasn't a check doesn't stand for the first check" {
  var gadget = Display("temp", "20")
  _ = gadget.bench.ask(0, client.stop_observing("red/temp", "d", 0))
  gadget.register_at(0, :non_confirmable)
  gadget.answer_at(0, 0)
  gadget.write_at(1, "21", answers: false)
  gadget.answer_at(2, 0)
  gadget.wait_until(300)
  expect gadget.log == ["0 20", "1 21?", "3 21?"]
}

test "a reset to the response to a registration ends that observation, if it's the last notice" {
  var bench = Bench()
  _ = bench.write("red/state", "idle")
  for_a = bench.register("state", "a", :non_confirmable).id
  for_b = bench.register("state", "b", :non_confirmable).id
  bench.answer(peer(0), :reset, for_a)
  expect bench.heard_of("state", "cutting") == ["b cutting?"]

  bench.now += 1s
  bench.answer(peer(0), :reset, for_b)
  expect bench.heard_of("state", "idle") == ["b idle?"]

  bench.now += 1s
  again = bench.register("state", "b", :non_confirmable).id
  bench.answer(peer(0), :reset, again)
  expect bench.heard_of("state", "paused").is_empty() and bench.hub.next_deadline() is none
}

test "that reset has three minutes, and a response in an acknowledgment can't be reset" {
  var bench = Bench()
  (kind, wait) = (each(Kind.confirmable, Kind.non_confirmable), each(179_999ms, 3m))
  id = bench.register("state", "a", kind).id
  bench.now += wait
  bench.answer(peer(0), :reset, id)
  expect (bench.hub.next_deadline() is none) == (kind is :non_confirmable and wait < 3m)
}

test "whatever a renewal or a cancellation holds, notices go on just if its response says so" (
  junk: List<Option>,
  cancels: Bool,
) {
  var bench = Bench()
  _ = bench.write("red/temp", "20")
  _ = bench.ask(0, observe("red/temp", "t", 0))
  valid = if cancels {
    client.stop_observing("red/temp", "t", 0)
  } else {
    observe("red/temp", "t", 0)
  }

  options = valid.options + junk.map(option => client.option(option.number % 41, option.value))
  response = bench.ask(0, Message { ..valid, options })

  bench.now += 24h
  expect bench.due_notices().is_empty() == (number_option(response, 6) is none)
}

test "a host that's over its quota gets the value with no Observe option, and no notices" {
  var bench = Bench()
  _ = bench.write("red/temp", "20")
  for token in 0..1000 { _ = bench.ask(0, observe("red/temp", "{token}", 0)) }
  response = bench.ask(1, observe("red/temp", "late", 0))
  expect summary(response) == "2.05 20" and client.number_option(response, 6) is none

  _ = bench.write("red/temp", "21")
  notices = bench.due_notices()
  expect notices.size == 1000 and notices.all(((to, _)) => to == peer(0))
}

test "a display that starts before its cutter is told offline, and then hears the first write" {
  var door = Display("state?pmax=2", none)
  first = door.first_response
  expect summary(first) == "2.05 offline"
  expect number_option(first, 6) is not none and number_option(first, 14) == 7

  door.wait_until(3)
  expect door.bench.read("red/state") == not_found
  expect summary(door.bench.ask(1, observe("green/state", "e", 0))) == not_found
  expect door.bench.write("red/state", "idle") == "2.01"
  door.wait_until(3)
  expect door.log == ["2 offline?", "3 idle?"]
}

test "observing readings that were never written uses none of their machine's quota" {
  var bench = Bench()
  for n in 0..1000 {
    expect number_option(bench.ask(0, observe("red/wanted-{n}", "{n}", 0)), 6) is not none
  }

  // It does use the observer's own.
  refused = bench.ask(0, observe("red/extra", "extra", 0))
  expect summary(refused) == "2.05 offline" and number_option(refused, 6) is none

  for n in 0..1000 { expect bench.write("red/{n}", "1") == "2.01" }
  expect bench.write("red/wanted-0", "1") == "4.03 this machine has too many readings"
  expect bench.due_notices().is_empty()
}

test "before the first write, a cancellation or a bad renewal is refused and ends the observation" {
  var bench = Bench()
  _ = bench.ask(0, observe("red/state", "d", 0))
  (last, status) = each(
    (client.stop_observing("red/state", "d", 0), "4.04"),
    (observe("red/", "d", 0), "4.04"),
    (observe("red/state?st=-1", "d", 0), "4.00"),
    (client.with_option(observe("red/state", "d", 0), 17, [50]), "4.06"),
  )

  expect summary(bench.ask(0, last)).starts_with(status)
  expect bench.hub.next_deadline() is none
}

test "before the first write, a copy of a registration keeps its status" {
  var bench = Bench()
  registration = observe("red/state", "d", 100)
  first = bench.send(0, registration)
  expect bench.send(0, registration) == first

  _ = bench.ask(0, client.stop_observing("red/state", "d", 0))
  again = bench.send(0, registration) else panic("no reply")
  expect summary(again) == "2.05 offline" and number_option(again, 6) is none
}
