// These tests run the real main on a simulated network and clock.
import tasks
import server/scenarios { checkpoint, send_sigterm, start, udp_connect_to, write_bytes }
import ./client { blue_key, get, number_option, observe, put, red_key, summary, with_option }
import ./message { Kind, Message }

with scenarios

fn with_server(scenario: fn()) {
  settings: List<Str> = ["MACHINE_KEYS={client.keys_setting}", "--listen", "127.0.0.1:8090"]
  scenarios.run(main, settings: settings, () => {
    for name in ["cutter", "door", "watch"] { udp_connect_to(name, 8090) }
    scenario()
  })
}

// Sends a datagram, unless it's empty, and returns the next one that arrives within the time limit.
fn send(client: Str, bytes: [u8], limit: Duration = 100ms) -> List<u8> {
  write_bytes(client, bytes, limit).bytes()
}

fn exchange(name: Str, sent: Message) -> Message { message.decode(send(name, sent.encode())) }

fn ask(name: Str, sent: Message) -> Text { summary(exchange(name, sent)) }

test "a machine writes a reading, and anyone can read it" {
  with_server(() => {
    expect ask("door", get("red/state", 1)) == "4.04 there's no such reading"
    expect ask("cutter", put("red/state", red_key, "idle", 1)) == "2.01"
    expect ask("cutter", put("red/state", red_key, "cutting", 2)) == "2.04"

    // An acknowledgment with the request's id and token, text/plain, and a Max-Age of 0.
    expect send("door", client.request(1, "red/state", 2, token: "t").encode())
      == concat([[0x61, 0x45, 0, 2, 't', 0xc0, 0x20, 0xff], "cutting"])
    expect ask("door", get("blue/state", 3)) == "4.04 there's no such reading"
  })
}

test "only a machine's own key can write its readings" {
  with_server(() => {
    expect ask("cutter", put("red/state", red_key, "cutting", 1)) == "2.01"
    for id, key in ["", "guess", blue_key, "{red_key}x"] {
      expect ask("door", put("red/state", key, "idle", u16(id))).starts_with("4.01")
    }

    expect ask("door", client.request(3, "red/state", 5)).starts_with("4.01")
    expect ask("door", put("green/state", red_key, "idle", 6)).starts_with("4.01")
    expect ask("door", get("red/state", 7)) == "2.05 cutting"
  })
}

test "a request that's refused says why, and changes nothing" {
  with_server(() => {
    expect ask("cutter", put("red/temp", red_key, "20", 1)) == "2.01"
    expect ask("cutter", put("red/temp", red_key, "", 2)) == "4.00 the value is empty"
    expect ask("cutter", put("red/temp", red_key, "x".repeat(257), 4)).starts_with("4.13")
    expect ask("cutter", with_option(put("red/temp", red_key, "1", 5), 12, [50]))
      .starts_with("4.15")
    expect ask("cutter", Message { ..put("red/temp", red_key, "", 7), payload: [0xff] })
      == "4.00 text has to be UTF-8"
    expect ask("cutter", client.request(4, "red/temp", 6))
      == "4.05 use GET or PUT on a reading, or DELETE /machines/NAME to sign off"
    expect ask("door", with_option(get("red/temp", 1), 17, [50])).starts_with("4.06")
    expect ask("door", with_option(get("red/temp", 2), 1, "tag")).starts_with("4.02")
    expect ask("door", get("red/temp", 3)) == "2.05 20"
  })
}

test "a request may name the server's host and port" {
  with_server(() => {
    expect ask("cutter", put("red/state", red_key, "idle", 1)) == "2.01"
    write = put("red/state", red_key, "cutting", 2)
    expect ask("cutter", client.addressed(write, "workshop", 5683)) == "2.04"

    plain = exchange("door", client.addressed(get("red/state", 1), "workshop", 5683))
    expect summary(plain) == "2.05 cutting" and number_option(plain, 6) is none
    first = exchange("door", client.addressed(observe("red/state", "d", 2), "workshop", 5683))
    expect summary(first) == "2.05 cutting" and number_option(first, 6) is not none
  })
}

test "a non-confirmable request gets a non-confirmable response" {
  with_server(() => {
    write = Message { ..put("red/temp", red_key, "20", 1), kind: :non_confirmable, token: [9] }
    response = exchange("cutter", write)
    expect response.kind == :non_confirmable and response.token == [9]
    expect summary(response) == "2.01"

    unusable = Message { ..with_option(get("red/temp", 2), 1, "tag"), kind: :non_confirmable }
    expect exchange("door", unusable) == Message { kind: :reset, id: 2 }
  })
}

test "a late copy of a write doesn't undo the next one" {
  with_server(() => {
    first = Message {
      ..put("red/state", red_key, "idle", 1),
      kind: each(:confirmable, :non_confirmable),
    }

    reply = send("cutter", first.encode())
    expect ask("cutter", put("red/state", red_key, "cutting", 2)) == "2.04"
    expect send("cutter", first.encode()) == if first.kind is :confirmable { reply } else { [] }
    expect ask("door", get("red/state", 1)) == "2.05 cutting"

    // A machine that has restarted may use the same id for something new.
    expect ask("cutter", put("red/state", red_key, "starting", 1)) == "2.04"
    expect ask("door", get("red/state", 2)) == "2.05 starting"
  })
}

fn write_temp(value: Str, id: u16) {
  expect ask("cutter", put("red/temp", red_key, value, id)) is "2.01" | "2.04"
}

// Returns the next notice that arrives within the time limit, and leaves it unanswered.
fn next_notice(name: Str, limit: Duration = 100ms) -> Message? {
  bytes = send(name, [], limit)
  if bytes.is_empty() { none } else { message.decode(bytes) }
}

// This doesn't read, so whatever the answer prompts is left for the next call.
fn answer(name: Str, kind: Kind, id: u16) {
  expect send(name, Message { kind, id }.encode(), 0s).is_empty()
}

// Returns the next notice's value, and acknowledges the notice if it's a check.
fn next_value(name: Str, limit: Duration = 100ms) -> Text? {
  notice = try next_notice(name, limit)
  if notice.kind is :confirmable { answer(name, :acknowledgment, notice.id) }
  notice.payload.utf8_lossy()
}

test "each observer gets the changes that reach its own step" {
  with_server(() => {
    write_temp("20", 1)
    first = exchange("door", observe("red/temp", "d", 1))
    expect summary(first) == "2.05 20" and number_option(first, 14) == 305
    expect ask("watch", observe("red/temp?st=2", "w", 1)) == "2.05 20"

    write_temp("21", 2)
    notice = next_notice("door") else panic("no notice")
    expect summary(notice) == "2.05 21" and notice.token == ['d']
    expect is_newer(notice, first)
    answer("door", :acknowledgment, notice.id)
    expect next_value("watch") is none

    write_temp("22", 3)
    expect next_value("door") == "22" and next_value("watch") == "22"
    expect ask("cutter", put("red/state", red_key, "idle", 4)) == "2.01"
    expect next_value("door") is none
  })
}

// This is a client's test, from section 3.4 of RFC 7641.
fn is_newer(notice: Message, earlier: Message) -> Bool {
  number = number_option(notice, 6) else return false
  earlier_number = number_option(earlier, 6) else return false
  0 < (number - earlier_number).floor_mod(1 << 24) < 1 << 23
}

test "a held change and the longest silence are sent on time, with no datagram to prompt them" {
  with_server(() => {
    write_temp("20", 1)
    since = checkpoint()
    expect ask("door", observe("red/temp?pmin=10&pmax=30", "d", 1)) == "2.05 20"
    write_temp("25", 2)
    expect next_value("door", 1m) == "25" and 10_000 <= checkpoint().at - since.at <= 10_200
    expect next_value("door", 1m) == "25" and 40_000 <= checkpoint().at - since.at <= 40_200
  })
}

test "a lapse is sent on time, with no datagram to prompt it" {
  with_server(() => {
    expect ask("door", observe("red/state", "d", 1)) == "2.05 offline"
    since = checkpoint()
    expect ask("cutter", client.put_for("30", "red/state", red_key, "cutting", 1)) == "2.01"
    expect next_value("door") == "cutting"
    expect next_value("door", 1m) == "offline" and 30_000 <= checkpoint().at - since.at <= 30_200
  })
}

test "registering again with the same token replaces the observation" {
  with_server(() => {
    write_temp("20", 1)
    for id in 1..=3 {
      expect ask("door", observe("red/temp", "d", u16(id))) == "2.05 20"
    }

    write_temp("21", 2)
    expect next_value("door") == "21" and next_value("door") is none

    expect ask("cutter", put("red/state", red_key, "idle", 3)) == "2.01"
    expect ask("door", observe("red/state", "d", 4)) == "2.05 idle"
    write_temp("22", 4)
    expect next_value("door") is none
  })
}

test "a display that restarts and uses its ids again isn't told of an old state" {
  with_server(() => {
    (registration, read_once) = (observe("red/temp", "d", 1), get("red/temp", 2))
    write_temp("20", 1)
    expect ask("door", registration) == "2.05 20" and ask("door", read_once) == "2.05 20"
    write_temp("90", 2)
    expect next_value("door") == "90"
    expect ask("door", registration) == "2.05 90" and ask("door", read_once) == "2.05 90"

    // This time a notice arrives while it boots, and it resets that.
    write_temp("95", 3)
    answer("door", :reset, next_notice("door")?.id else panic("no notice"))
    response = exchange("door", registration)
    expect summary(response) == "2.05 95" and number_option(response, 6) is none
  })
}

test "an observation ends when it's canceled or its renewal is refused" {
  with_server(() => {
    write_temp("20", 1)
    expect ask("door", observe("red/temp", "d", 1)) == "2.05 20"
    (last, status) = each(
      (client.stop_observing("red/temp", "d", 2), "2.05"),
      (observe("red/temp?st=-1", "d", 2), "4.00"),
      (observe("green/temp", "d", 2), "4.04"),
      (with_option(observe("red/temp", "d", 2), 15, concat(["st=2", [0xb0]])), "4.00"),
      (with_option(observe("red/temp", "d", 2), 23, []), "4.02"),
      (with_option(client.stop_observing("red/temp", "d", 2), 11, [0xff]), "4.00"),
    )

    response = exchange("door", last)
    expect summary(response).starts_with(status) and number_option(response, 6) is none
    write_temp("21", 2)
    expect next_value("door", 6m) is none
  })
}

test "an observer that never answers gets five copies of one check, and is forgotten" {
  with_server(() => {
    write_temp("20", 1)
    expect ask("door", observe("red/temp", "d", 1)) == "2.05 20"
    check = next_notice("door", 6m) else panic("no check")
    expect check.kind == :confirmable and summary(check) == "2.05 20"

    // Someone else's answer doesn't count, and nor does one with another id.
    answer("watch", each(:acknowledgment, :reset), check.id)
    answer("door", :acknowledgment, check.id +% 100)

    // Nor does a message with the right id that isn't an empty answer.
    (kind, code) = each((Kind.acknowledgment, 0x45), (Kind.reset, 0x45), (Kind.non_confirmable, 0))
    expect send("door", Message { kind, id: check.id, code: u8(code) }.encode(), 0s).is_empty()
    for _ in 0..4 { expect next_notice("door", 25s) == check }

    expect next_notice("door", 50s) is none
    write_temp("21", 2)
    expect next_notice("door", 6m) is none
  })
}

test "an answer to the last attempt keeps an observer, and releases the change that waited" {
  with_server(() => {
    write_temp("20", 1)
    expect ask("door", observe("red/temp", "d", 1)) == "2.05 20"
    write_temp("21", 2)
    check = next_notice("door") else panic("no check")
    for _ in 0..4 { expect next_notice("door", 25s) == check }

    write_temp("22", 3)
    expect next_notice("door", 30s) is none
    released = exchange("door", Message { kind: :acknowledgment, id: check.id })
    expect released.kind == :non_confirmable and summary(released) == "2.05 22"
    expect next_value("door", 6m) == "22"
  })
}

test "a reset ends only the observation whose notice it answers" {
  with_server(() => {
    write_temp("20", 1)
    expect ask("door", observe("red/temp", "d", 1)) == "2.05 20"
    expect ask("door", observe("red/temp?st=5", "e", 2)) == "2.05 20"
    write_temp("21", 2)
    if each(false, true) {
      expect next_value("door") == "21"
      write_temp("22", 3)
    }

    answer("door", :reset, next_notice("door")?.id else panic("no notice"))
    write_temp("30", 4)
    expect next_notice("door")?.token == ['e'] and next_notice("door") is none
  })
}

// The gadgets share a token, and each registers twice while the cutter is writing.
test "gadgets that act at the same time each end up with the last value, once" {
  with_server(() => {
    write_temp("0", 1)
    for n in 0..3 { udp_connect_to("gadget-{n}", 8090) }
    (_, shown) = simulate(
      only: [],
      () => tasks.all(
        () => {
          for value in 1..=4 { write_temp("{value}", u16(value + 1)) }
        },
        () => tasks.map_index(3, n => {
          var values = List<Text>()
          for id in 1..=2 {
            response = exchange("gadget-{n}", observe("red/temp?pmin=10", "t", u16(id)))
            values = [response.payload.utf8_lossy()]
          }

          while next_value("gadget-{n}", 30s) is some(value) { values.push(value) }
          values
        }),
      ),
    )

    for values in shown {
      expect values.last() == "4" and values.count(value => value == "4") == 1
    }
  })
}

test "a restart forgets everything, but Observe numbers go on rising" {
  with_server(() => {
    write_temp("20", 1)
    first = exchange("door", observe("red/temp", "d", 1))
    send_sigterm()
    start([])
    expect ask("cutter", put("red/temp", red_key, "21", 2)) == "2.01"
    expect next_value("door") is none
    expect is_newer(exchange("door", observe("red/temp", "d", 2)), first)
  })
}

test "a ping or a malformed confirmable message gets a reset" {
  with_server(() => {
    expect send("door", [0x40, 0, 0, 7]) == [0x70, 0, 0, 7]
    expect send("door", [0x40, 1, 0, 8, 0xff]) == [0x70, 0, 0, 8]
  })
}

test "nothing else that's unusable gets a reply, so two servers can't keep each other busy" {
  with_server(() => {
    expect send("door", [0x70, 0, 0, 7]).is_empty()
    expect send("door", [0x60, 0, 0, 7]).is_empty()
    expect send("door", [0x50, 1, 0, 8, 0xff]).is_empty()
    expect send("door", [0]).is_empty()
  })
}

test "a datagram may have 2,048 bytes, and no more" {
  with_server(() => {
    request = put("red/temp", red_key, "x", 1).encode()
    largest = request + List.filled(2048 - request.size, u8('x'))
    expect summary(message.decode(send("cutter", largest))) == "4.13 the value is too long"
    expect send("cutter", largest + ['x']).is_empty()
  })
}

test "a shutdown is prompt" {
  with_server(() => {
    since = checkpoint()
    send_sigterm()
    expect since.exit_codes() == [0] and checkpoint().at - since.at < 1000
  })
}
