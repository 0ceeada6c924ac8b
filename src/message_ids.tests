import net { fake_sender }

test "a client that takes every id it can never gets one twice within the exchange lifetime" {
  var now = Clock.monotonic()
  var sequence = Sequence { next: each(0, 4095, 5000, 65_535), topped_up_at: now }
  var given_at = Map<u16, MonotonicTime>()
  start = now
  while now < start + 300s {
    id = sequence.next_id(now) catch e {
      expect e.until == now + 1s and sequence.next_id(e.until - 1us) fails Exhausted { .. }
      now = e.until
      if now == start + 247s { expect given_at.size > 60_000 }
      continue
    }

    if given_at.put(id, now) is some(earlier) { expect now >= earlier + 247s }
  }
}

test "250 messages a second can go on and on" {
  start = Clock.monotonic()
  var sequence = Sequence { next: 77, topped_up_at: start }
  for n in 0..140_000 { expect sequence.next_id(start + 4ms * n) succeeds }
}

test "each client has its own sequence" {
  var ids = MessageIds()
  door = fake_sender([10, 0, 0, 1], 5683)
  first = ids.next_for(door, Clock.monotonic(), Map())
  _ = ids.next_for(fake_sender([10, 0, 0, 1], 5684), Clock.monotonic(), Map())
  expect ids.next_for(door, Clock.monotonic(), Map()) == first +% 1
}

test "every client of a full roster keeps its sequence" {
  var ids = MessageIds()
  now = Clock.monotonic()
  clients = List.filled_by(50_000, n => fake_sender([10, 0, 0, 1], u16(n + 1)))
  first_ids = clients.map(client => ids.next_for(client, now, Map()))
  for n, client in clients { expect ids.next_for(client, now, Map()) == first_ids[n] +% 1 }
}
