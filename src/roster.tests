import net { fake_sender }

const temp = Name { machine: "red", reading: "temp" }

fn gadget(host: Int, number: Int) -> ObserverId {
  ObserverId { client: fake_sender([10, 0, 0, u8(host)], u16(number + 1)), token: [1] }
}

fn Roster.admits(edit self, id: ObserverId) -> Bool {
  now = Clock.monotonic()
  @register(id, temp, Conditions.read([]), Value.read("20"), :acknowledgment(0), now) is not none
}

test "one host can't take every place, and registering again needs no new one" {
  var roster = Roster()
  for number in 0..1000 { expect roster.admits(gadget(1, number)) }
  expect not roster.admits(gadget(1, 1000))
  expect roster.admits(gadget(1, 0)) and roster.admits(gadget(2, 0))
  roster.remove(gadget(1, 0))
  expect roster.admits(gadget(1, 1000))
}

test "a full roster keeps those that it has, and an emptied one keeps nothing" {
  var roster = Roster()
  everyone = List.filled_by(50_000, n => gadget(n / 1000, n % 1000))
  for id in everyone { expect roster.admits(id) }
  expect not roster.admits(gadget(200, 0)) and roster.admits(everyone[0])

  for id in everyone { expect roster.remove(id) is not none }
  expect not lineup.indexes_any_reading(roster.lineup) and roster.count_by_host.is_empty()
  expect roster.next_deadline() is none
}
