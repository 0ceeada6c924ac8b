import net { fake_sender }

fn asked(port: u16, datagram: Str) -> Fingerprint {
  Fingerprint(fake_sender([10, 0, 0, 1], port), datagram)
}

const created = Outcome.written(0x41)
const changed = Outcome.written(0x44)

test "an outcome is kept for the exchange lifetime, for the same sender and datagram" {
  var replies = Replies()
  start = Clock.monotonic()
  kept = each(created, changed, Outcome.fetched, Outcome.refused(:not_found))
  replies.keep(asked(1, "a"), kept, start)
  expect replies.find(asked(2, "a"), start) is none and replies.find(asked(1, "b"), start) is none
  expect replies.find(asked(1, "a"), start + 246s) == kept
  expect replies.find(asked(1, "a"), start + 247s) is none
}

test "datagrams that differ in any one byte are different requests" {
  same = asked(1, "a".repeat(2048))
  for at in 0..2048 {
    expect asked(1, "a".repeat(at) + "b" + "a".repeat(2047 - at)) != same
  }
}

test "a flood of reads doesn't push out a write" {
  var replies = Replies()
  now = Clock.monotonic()
  replies.keep(asked(1, "write"), changed, now)
  for n in 0..=max_others { replies.keep(asked(2, "{n}"), :fetched, now) }
  expect replies.find(asked(2, "0"), now) is none
  expect replies.find(asked(1, "write"), now) == changed
}

test "a copy of an old write doesn't push out a newer one" {
  set_time_limit(120s)
  var replies = Replies()
  now = Clock.monotonic()
  for n in 0..250_000 { replies.keep(asked(1, "{n}"), changed, now) }
  expect replies.find(asked(1, "0"), now) is not none
  replies.keep(asked(1, "last"), changed, now)
  expect replies.find(asked(1, "1"), now) is not none
  expect replies.find(asked(1, "0"), now) is none
}

test "a request that expired and came again is kept from its second arrival" {
  var latest = Latest { capacity: 2 }
  later = Clock.monotonic() + 247s
  latest.keep(asked(1, "a"), created, later - 247s)
  latest.keep(asked(1, "a"), changed, later)
  latest.keep(asked(1, "b"), changed, later)
  expect latest.find(asked(1, "a"), later) == changed
  latest.keep(asked(1, "c"), changed, later)
  expect latest.find(asked(1, "a"), later) is none and latest.kept.size == 2
}
