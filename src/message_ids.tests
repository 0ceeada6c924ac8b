import net { fake_sender }

test "a client never gets an id twice within the exchange lifetime" {
  var sequence = Sequence { next: each(0, 4095, 5000, 65_535) }, seen = Set<u16>()
  start = Clock.monotonic()
  loop {
    id = sequence.next_id(start) catch e {
      expect e.until == start + 247s
      break
    }

    expect seen.add(id)
  }

  expect seen.size > 60_000
  expect sequence.next_id(start + 246s) fails Exhausted { .. }
  expect sequence.next_id(start + 247s) succeeds
}

test "200 messages a second can go on and on" {
  var sequence = Sequence { next: 77 }
  start = Clock.monotonic()
  for n in 0..140_000 { expect sequence.next_id(start + 5ms * n) succeeds }
}

test "each client has its own sequence" {
  var ids = MessageIds()
  door = fake_sender([10, 0, 0, 1], 5683)
  first = ids.next_for(door, Clock.monotonic())
  _ = ids.next_for(fake_sender([10, 0, 0, 1], 5684), Clock.monotonic())
  expect ids.next_for(door, Clock.monotonic()) == first +% 1
}

test "every client of a full roster keeps its sequence" {
  var ids = MessageIds()
  now = Clock.monotonic()
  clients = List.filled_by(50_000, n => fake_sender([10, 0, 0, 1], u16(n + 1)))
  first_ids = clients.map(client => ids.next_for(client, now))
  for n, client in clients { expect ids.next_for(client, now) == first_ids[n] +% 1 }
}
