// How the hub runs short of message ids and uses them again. These tests are here because they
// reach its private fields. The rest of its tests, and their helpers, are in hub_tests/.
import net { fake_sender }
import ./client { observe, put, red_key, summary }
import ./hub_tests/bench { Bench, peer }
import ./hub_tests/calls { Call, Sample, Who }
import ./hub_tests/checks { lagging_display, slow_display }

fn Bench.use_up_ids(edit self, port: Int) {
  loop {
    _ = @hub.ids.next_for(peer(port), @now, Map()) catch _ { return }
  }
}

fn Bench.go_round_ids(edit self, to: Peer) {
  for _ in 1..65_536 {
    @now += 4ms
    _ = @hub.ids.next_for(to, @now, Map())
  }
}

// A non-confirmable request, whose response takes an id.
fn Bench.hear_from_stranger(edit self, number: Int) {
  stranger = fake_sender([10, 0, 1, u8(number / 50_000)], u16(number % 50_000 + 1))
  asked = Message { ..client.get("red/temp", @next_request_id()), kind: :non_confirmable }
  expect @send_from(stranger, asked) is not none
}

// A reading, and when its observer is due, after a non-confirmable call.
fn effect_of(call: Call, has_ids: Bool) -> (Text, MonotonicTime?) {
  var bench = Bench()
  _ = bench.write_for("86400", "red/0", "start")
  _ = bench.ask(0, observe("red/0", "0", 0))
  (port, asked) = call.datagram(100)
  if not has_ids { bench.use_up_ids(port) }
  sent = Message { ..asked, kind: :non_confirmable }
  expect (bench.send(port, sent) is not none) == has_ids
  (summary(bench.ask(1, client.get("red/0", 0))), bench.hub.next_deadline())
}

type Traffic = stranger(u8) | register(Who) | deregister(Who) | write

test "a client that has used up its message ids gets the latest value once some are free" {
  set_time_limit(120s)
  var bench = Bench(), seen = Set<u16>()
  _ = bench.write("red/temp", "start")
  for token in 0..256 { _ = bench.ask(0, observe("red/temp", "{token}", 0)) }
  for value in 0..260 {
    _ = bench.write("red/temp", "{value}")
    for (_, notice) in bench.answered_notices() { expect seen.add(notice.id) }
  }

  expect seen.size == 3000

  // A registration that would need an id for its response is dropped, and has no effect.
  late = Message { ..observe("red/temp", "late", 0), kind: :non_confirmable }
  expect bench.send(0, late) is none

  bench.now += 999ms
  expect bench.due_notices().is_empty()
  bench.now += 1ms
  expect bench.due_notices().map(((_, notice)) => summary(notice)) == List.filled(250, "2.05 259")
  bench.now += 1s
  expect bench.due_notices().map(((_, notice)) => summary(notice)) == List.filled(6, "2.05 259")
}

test "a display that follows fast readings still hears of a slow one" {
  set_time_limit(120s)
  var bench = Bench()
  _ = bench.write("red/x", "start")
  _ = bench.write("red/state", "idle")
  for token in 0..10 { _ = bench.ask(0, observe("red/x", "{token}", 0)) }
  _ = bench.ask(0, observe("red/state?pmax=2", "s", 0))

  var heard_at = bench.now
  for n in 0..10_000 {
    bench.now += 10ms
    _ = bench.write("red/x", "{n}")
    for (_, notice) in bench.answered_notices() {
      if notice.token == ['s'] { heard_at = bench.now }
    }

    expect bench.now - heard_at < 3s
  }
}

test "a write doesn't move observers that are waiting for ids ahead of others" {
  var bench = Bench()
  for path in ["red/x", "red/state"] { _ = bench.write(path, "0") }
  for token in 0..250 { _ = bench.ask(0, observe("red/x", "{token}", 0)) }
  _ = bench.ask(0, observe("red/state", "s", 0))
  bench.use_up_ids(0)
  for path in ["red/state", "red/x"] {
    _ = bench.write(path, "1")
    expect bench.due_notices().is_empty()
  }

  bench.now += 1s
  _ = bench.write("red/x", "2")
  expect bench.due_notices()[0].1.token == ['s']
}

// A host's 1,000 observers need four seconds' ids between them.
test "however a client's other readings change, an observer waits at most 4 s for an id" (
  cycle: [Sample; 8],
) {
  set_time_limit(120s)
  var bench = Bench()
  for path in ["red/x", "red/state"] { _ = bench.write(path, "0") }
  for token in 0..each(10, 250, 999) { _ = bench.ask(0, observe("red/x", "{token}", 0)) }
  _ = bench.ask(0, observe("red/state?pmax=1", "s", 0))
  bench.use_up_ids(0)

  // After 251 turns, a second's ids have just run out.
  turns_before_write = each(0, 251)
  var due_at = bench.now + 1s
  for n in 0..40 {
    bench.now += 250ms
    early = List.filled_by(turns_before_write, _ => bench.give_turn())
    _ = bench.write("red/x", cycle[n % 8].text)
    for (to, notice) in early.filter_map(sent => sent) + bench.due_notices() {
      if notice.token == ['s'] { due_at = bench.now + 1s }
      bench.answer_if_check(to, notice)
    }

    expect bench.now < due_at + 4s
  }
}

test "a check is retried and runs out on time, even if its client has no ids left" {
  var bench = Bench()
  _ = bench.write("red/temp", "20")
  _ = bench.ask(0, observe("red/temp", "t", 0))
  _ = bench.write("red/temp", "21")
  (_, check) = bench.due_notices()[0]
  _ = bench.write("red/temp", each("21", "22"))

  // After 247 s, the check's id may stand for another notice.
  var retried_at = List<Int>()
  for second in 1..=250 {
    bench.now += 1s
    bench.use_up_ids(0)
    for (_, notice) in bench.due_notices() {
      expect notice == check
      retried_at.push(second)
    }

    expect (bench.hub.next_deadline() is none) == (second >= 62)
  }

  expect retried_at == [2, 6, 14, 30]
}

test "the repeat after a late answer doesn't wait for an id" {
  var door = slow_display()
  door.answer_at(5, 0)
  door.write_at(6, each("paused", "idle"))
  door.bench.now += 1s
  door.bench.use_up_ids(0)
  expect door.bench.due_notices() == [(peer(0), door.notices[1])]
}

test "a fast machine's last write isn't lost for want of an id to answer it with" {
  set_time_limit(120s)
  var bench = Bench()
  for n in 0..=66_000 {
    write = Message { ..put("red/x", red_key, "{n}", u16.wrap(n)), kind: :non_confirmable }
    _ = bench.send(99, write)
    bench.now += 3ms
  }

  expect summary(bench.ask(0, client.get("red/x", 0))) == "2.05 66000"
}

test "a shortage of ids stops no request from taking effect, but a registration" (call: Call) {
  same = if call is :register(who, _) | :register_badly(who) { Call.read(who, 0) } else { call }
  expect effect_of(call, has_ids: false) == effect_of(same, has_ids: true)
}

test "a reset of some other response doesn't end an observation whose notice once had its id" {
  var bench = Bench()
  _ = bench.write("red/temp", "20")
  _ = bench.ask(0, observe("red/temp?pmax=3600", "t", 0))
  _ = bench.write("red/temp", "21")
  (to, notice) = bench.answered_notices()[0]
  bench.go_round_ids(to)

  unwanted = bench.ask(0, Message { ..client.get("red/temp", 0), kind: :non_confirmable })
  expect unwanted.id == notice.id
  bench.answer(to, :reset, unwanted.id)
  _ = bench.write("red/temp", "22")
  expect bench.due_notices().size == 1
}

test "when an id comes round again, an answer is for the observer that had it last" {
  var bench = Bench()
  for token in ["a", "b"] {
    _ = bench.write("red/{token}", "0")
    _ = bench.ask(0, observe("red/{token}?pmax=3600", token, 0))
  }

  _ = bench.write("red/a", "1")
  (to, first) = bench.answered_notices()[0]
  bench.go_round_ids(to)

  _ = bench.write("red/b", "1")
  expect bench.due_notices()[0].1.id == first.id
  _ = bench.write("red/a", each("1", "2"))
  _ = bench.due_notices()
  bench.answer(to, :reset, first.id)
  bench.now += 1h
  expect bench.due_notices().map(((_, notice)) => notice.token.utf8_lossy()) == ["a"]
}

test "a display that's always one answer behind is kept, but its old messages aren't" {
  var door = lagging_display(1001)
  id = ObserverId { client: peer(0), token: ['d'] }
  kept = door.bench.hub.roster.observer_of(id, Name { machine: "red", reading: "state" })
  expect kept?.messages.size == 124
  door.wait_until(1100)
  expect door.log.size == 502 and door.log.last() == "1003 job 1001?"
}

test "a long check doesn't take the answer to another observer that has been given its first id" {
  var door = lagging_display(249)

  // With no jitter, a new sequence gives the first id again, as one that had come round would.
  door.bench.hub.ids = MessageIds()
  _ = door.bench.write("red/temp", "20")
  _ = door.bench.ask(0, observe("red/temp", "t", 0))
  _ = door.bench.write("red/temp", "fault")
  door.wait_until(249, answers: false)
  expect door.notices.last()?.id == door.notices[0].id

  // The state's retry goes just before the answer arrives, and the fault's would be next.
  door.bench.now += 2s
  expect door.bench.give_turn()?.1.token == ['d']
  door.bench.answer(peer(0), :acknowledgment, door.notices[0].id)
  expect door.bench.due_notices().is_empty()
}

test "a flood from strangers doesn't start an observer's ids again" {
  set_time_limit(120s)
  var bench = Bench()
  _ = bench.write("red/temp", "20")
  _ = bench.ask(0, observe("red/temp", "t", 0))
  _ = bench.write("red/temp", "21")
  (_, first) = bench.answered_notices()[0]

  for number in 0..100_000 { bench.hear_from_stranger(number) }
  _ = bench.write("red/temp", "22")
  expect bench.due_notices()[0].1.id != first.id
}

test "whoever else comes and goes, a client's ids don't repeat while it's observing" (
  traffic: [Traffic; 40],
) {
  var bench = Bench(), observing = Set<Who>(), seen = Set<(Peer, u16)>()
  bench.hub.ids = MessageIds(max_clients: 3)
  _ = bench.write("red/temp", "start")
  for n, next in traffic {
    match next {
      :stranger(number) => bench.hear_from_stranger(number)
      :register(who) => {
        _ = bench.ask(who.port, observe("red/temp", "{who.token}", 0))
        observing.add(who)
      }
      :deregister(who) => {
        _ = bench.ask(who.port, client.stop_observing("red/temp", "{who.token}", 0))
        observing.swap_remove(who)
        seen.retain(sent => observing.any(left => peer(left.port) == sent.0))
      }
      :write => _ = bench.write("red/temp", "{n}")
    }

    for (to, notice) in bench.answered_notices() { expect seen.add((to, notice.id)) }
  }
}
