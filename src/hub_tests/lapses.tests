// Lifetimes, lapses and sign-offs.
import ../client { observe, put, put_for, red_key, sign_off, summary, with_query }
import ../message { Message }
import ./bench { Bench }
import ./display { Display }

test "a cutter that goes quiet shows as offline, and recovers with its next write" {
  var door = Display("state", "cutting", ttl: 3)
  _ = door.bench.write("red/hours", "412")
  door.write_at(2, "cutting", ttl: 3)
  door.wait_until(4)
  door.bench.now += 999ms
  expect door.bench.read("red/state") == "2.05 cutting"
  door.bench.now += 1ms
  expect door.bench.read("red/state") == "2.05 offline"
  expect door.bench.read("red/hours") == "2.05 412"

  door.write_at(7, "idle", ttl: 3)
  door.write_at(8, "idle")
  door.wait_until(300)
  expect door.log == ["5 offline?", "7 idle?"]
  door.wait_until(8 + 86_400)
  expect door.bench.read("red/state") == "2.05 idle"
}

test "a shorter lifetime replaces a longer one, and a lapse passes any step" {
  var door = Display("temp?st=5", "20", ttl: 60)
  door.write_at(1, "20", ttl: 1)
  door.wait_until(2, answers: false)
  for (second, value) in [(6, "20.1"), (7, "25"), (8, "25.1")] {
    door.write_at(second, value, ttl: 60)
  }

  expect door.log == ["2 offline?", "4 offline?", "6 20.1?", "8 25.1"]
}

test "a lapse waits for a quiet period, and isn't sent if the machine is back by then" {
  var door = Display("temp?st=1&pmin=3", "20", ttl: 2)
  _ = door.bench.ask(1, observe("red/temp?st=1&pmin=5", "e", 0))
  door.write_at(4, "20.5", ttl: 60)
  door.wait_until(300)
  expect door.log == ["3 offline?", "6 20.5?", "64 offline?", "64 offline?"]
  expect door.notices.map(notice => notice.token.utf8_lossy()).join("") is "ddde" | "dded"
}

test "a copy or a refused write neither renews a lifetime nor brings back a lapsed value" {
  var bench = Bench()
  first = put_for("3", "red/state", red_key, "cutting", 100)
  created = bench.send(99, first) else panic("no reply")
  expect summary(created) == "2.01"

  bench.now += 2s
  for value in ["cutting", "offline"] {
    expect bench.send(99, first) == created
    forged = put_for("x", "red/state", client.blue_key, "cutting", 0)
    expect summary(bench.ask(99, forged)).starts_with("4.01")
    for query in ["ttl=0.999", "ttl=86400.001", "ttl=1.0005", "ttl=x", "ttl", "ttl=5&ttl=5"] {
      bad = with_query(put("red/state", red_key, "cutting", 0), query)
      expect summary(bench.ask(99, bad)).starts_with("4.00 give ttl")
    }

    expect bench.write_for("60", "red/state", "") == "4.00 the value is empty"
    expect bench.read("red/state") == "2.05 {value}"
    bench.now += 1s
    expect bench.read("red/state") == "2.05 offline"
    bench.now += 1s
  }
}

test "a lapse of a machine's own offline is no change" {
  var door = Display("state", "offline", ttl: 1)
  door.wait_until(299)
  expect door.log.is_empty()
}

test "a notice is sent again as it was, even if its value has lapsed in the quiet period" {
  var door = Display("state?pmin=5", "idle")
  door.write_at(5, "cutting", answers: false, ttl: 1)
  door.wait_until(300)
  expect door.log == ["5 cutting?", "7 cutting?", "10 offline?"]
}

test "a server that has fallen behind gives no value that has lapsed" {
  var bench = Bench()
  for n in 0..100 {
    _ = bench.ask(0, observe("red/{n}", "{n}", 0))
    _ = bench.write_for("{100 - n}", "red/{n}", "cutting")
  }

  // Every observer is owed `cutting`, and the first has the reading that lapses last.
  bench.now += 100s
  asked = each(none, some(client.get("red/0", 0)), some(observe("red/0", "late", 0)))
  if asked is some(sent) { expect summary(bench.ask(1, sent)) == "2.05 offline" }
  expect bench.due_notices().is_empty()
}

test "a sign-off lapses its own machine's readings that have a lifetime, and its copy doesn't" {
  var bench = Bench()
  _ = bench.write_for("60", "red/state", "cutting")
  _ = bench.write_for("60", "red/temp", "20")
  _ = bench.ask(99, put_for("60", "blue/state", client.blue_key, "idle", 0))
  _ = bench.write("red/hours", "412")
  for token, path in ["red/state", "red/temp", "blue/state", "red/hours"] {
    _ = bench.ask(0, observe(path, "{token}", 0))
  }

  bench.now += 1s
  expect summary(bench.ask(99, sign_off("red", client.blue_key, 0))).starts_with("4.01")
  expect bench.heard().is_empty()

  bench.now += 1s
  goodbye = sign_off("red", red_key, 100)
  expect bench.send(99, goodbye).map(reply => summary(reply)) == "2.02"
  expect bench.heard() == ["0 offline?", "1 offline?"]

  bench.now += 1s
  expect bench.write_for("60", "red/state", "idle") == "2.04"
  bench.now += 1s
  expect bench.send(99, goodbye).map(reply => summary(reply)) == "2.02"
  bench.now += 58_999ms
  expect bench.read("red/state") == "2.05 idle"
  bench.now += 1ms
  expect bench.read("red/state") == "2.05 offline" and bench.read("red/hours") == "2.05 412"
}

test "a sign-off that lapses nothing is still taken, and remembered among the writes" {
  set_time_limit(120s)
  var bench = Bench()
  goodbye = Message {
    ..sign_off("red", red_key, 60_000),
    kind: each(:confirmable, :non_confirmable),
  }

  expect bench.send(99, goodbye).map(reply => summary(reply)) == "2.02"
  expect bench.write_for("60", "red/state", "idle") == "2.01"

  for _ in 0..50_000 { _ = bench.read("red/state") }
  expect (bench.send(99, goodbye) is not none) == (goodbye.kind is :confirmable)
  expect bench.read("red/state") == "2.05 idle"
}

test "a DELETE that isn't a machine's own sign-off is refused, and changes nothing" {
  var bench = Bench()
  _ = bench.write_for("60", "red/state", "cutting")
  (asked, status) = each(
    (client.request(4, "red", 0), "4.01"),
    (sign_off("red", "guess", 0), "4.01"),
    (sign_off("green", red_key, 0), "4.01"),
    (sign_off("red/state", red_key, 0), "4.05"),
    (sign_off("red/", red_key, 0), "4.05"),
    (sign_off("", red_key, 0), "4.05"),
    (Message { ..sign_off("red", red_key, 0), code: 2 }, "4.05"),
  )

  expect summary(bench.ask(99, asked)).starts_with(status)
  expect bench.read("red/state") == "2.05 cutting"
  expect bench.hub.next_deadline() == bench.now + 60s
}

test "a sign-off with the wrong method or path is told how to sign off" {
  var bench = Bench()
  _ = bench.write_for("60", "red/state", "cutting")
  for wrong in [Message { ..sign_off("red", red_key, 0), code: 2 }, sign_off("red/", red_key, 0)] {
    expect summary(bench.ask(99, wrong))
      == "4.05 use GET or PUT on a reading, or DELETE /machines/NAME to sign off"
  }

  expect bench.read("red/state") == "2.05 cutting"
  expect summary(bench.ask(99, with_query(sign_off("red", red_key, 0), "x=1"))) == "2.02"
  expect bench.read("red/state") == "2.05 offline"
}
