import codec

fn hex(digits: Str) -> List<u8> {
  codec.from_hex(digits.replace(" ", "")) else panic("not hex")
}

test "the request and response in figure 17 of RFC 7252" {
  request = Message {
    kind: :confirmable,
    id: 0x7d35,
    code: 1,
    token: [0x20],
    options: [Option { number: 11, value: copy "temperature".bytes }],
  }

  expect decode(concat([hex("41 01 7d35 20 bb"), "temperature"])) == request

  response = Message {
    kind: :acknowledgment,
    id: 0x7d35,
    code: 69,
    token: [0x20],
    payload: copy "22.3 C".bytes,
  }

  expect response.encode() == concat([hex("61 45 7d35 20 ff"), "22.3 C"])
}

test "a delta or a size grows by a byte at 13, and again at 269" {
  (number, head) = each((12, "cc"), (13, "dd 00 00"), (268, "dd ff ff"), (269, "ee 0000 0000"))
  option = Option { number: u16(number), value: List.filled(number, u8(7)) }
  message = Message { kind: :non_confirmable, id: 1, code: 1, options: [option] }
  expect message.encode() == concat([hex("50 01 0001 {head}"), option.value])
  expect decode(message.encode()) == message
}

test "what's too short or of another version isn't CoAP" {
  expect decode(hex(each("", "40 01 00", "00 01 0000", "80 01 0000"))) fails :not_coap
}

test "a malformed message still has an id, so that it can be rejected" {
  bytes = hex(
    each(
      "49 01 0007 010203040506070809",  // a token of nine bytes
      "42 01 0007 01",                  // half a token
      "41 00 0007",                     // an empty message that promises a token
      "40 00 0007 ff 01",               // an empty message with a payload
      "40 01 0007 ff",                  // a marker with no payload
      "40 01 0007 f0",                  // a reserved delta
      "40 01 0007 0f",                  // a reserved size
      "40 01 0007 b5 61",               // half an option
      "40 01 0007 e0 ffff",             // a delta that's too large
      "40 01 0007 e0 8000 e0 8000",     // an option number that's too large
    )
  )

  expect decode(bytes) fails :malformed(:confirmable, 7)
}

test "a message reads back as it was written, with its options in order" (message: Message) {
  sent = if message.code == 0 { Message { kind: message.kind, id: message.id } } else { message }
  in_order = Message { ..sent, options: sent.options.sorted_by(option => option.number) }
  expect decode(sent.encode()) == in_order
}

test "bytes that can be read are written back the same" (code: u8, rest: List<u8>) {
  bytes = concat([[0x40, code, 0, 1], rest])
  message = decode(bytes) catch _ { return }
  expect message.encode() == bytes
}
