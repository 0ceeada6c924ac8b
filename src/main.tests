// These tests run the real main on a simulated network and clock.
import server/scenarios { checkpoint, send_sigterm, udp_connect_to, write_bytes }

with scenarios

fn with_server(scenario: fn()) {
  scenarios.run(main, settings: ["--listen", "127.0.0.1:8090"], () => {
    udp_connect_to("door", 8090)
    scenario()
  })
}

// Sends a datagram, unless it's empty, and returns the next one that arrives within the time limit.
fn send(client: Str, bytes: [u8], limit: Duration = 100ms) -> List<u8> {
  write_bytes(client, bytes, limit).bytes()
}

test "a ping or a malformed confirmable message gets a reset" {
  with_server(() => {
    expect send("door", [0x40, 0, 0, 7]) == [0x70, 0, 0, 7]
    expect send("door", [0x40, 1, 0, 8, 0xff]) == [0x70, 0, 0, 8]
  })
}

test "nothing else that's unusable gets a reply, so two servers can't keep each other busy" {
  with_server(() => {
    expect send("door", [0x70, 0, 0, 7]).is_empty()
    expect send("door", [0x60, 0, 0, 7]).is_empty()
    expect send("door", [0x50, 1, 0, 8, 0xff]).is_empty()
    expect send("door", [0]).is_empty()
  })
}

test "a shutdown is prompt" {
  with_server(() => {
    since = checkpoint()
    send_sigterm()
    expect since.exit_codes() == [0] and checkpoint().at - since.at < 1000
  })
}
