import net { fake_sender }

fn asked(port: u16, datagram: Str) -> Fingerprint {
  Fingerprint(fake_sender([10, 0, 0, 1], port), datagram)
}

fn reply(status: Success) -> Message { Message { kind: :acknowledgment, id: 1, code: status.code } }

test "a reply is kept for the exchange lifetime, for the same sender and datagram" {
  var replies = Replies()
  start = Clock.monotonic()
  kept = reply(each(Success.all))
  replies.keep(asked(1, "a"), kept, start)
  expect replies.find(asked(2, "a"), start) is none and replies.find(asked(1, "b"), start) is none
  expect replies.find(asked(1, "a"), start + 246s) == kept
  expect replies.find(asked(1, "a"), start + 247s) is none
}

test "a flood of reads doesn't push out a write" {
  var replies = Replies()
  now = Clock.monotonic()
  replies.keep(asked(1, "write"), reply(:changed), now)
  for n in 0..=max_others { replies.keep(asked(2, "{n}"), reply(:content), now) }
  expect replies.find(asked(2, "0"), now) is none
  expect replies.find(asked(1, "write"), now) == reply(:changed)
}
