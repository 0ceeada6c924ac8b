// A hub on a bench, where a test gives it real datagrams and chooses the time.
import net { Peer, fake_sender }
import system { FakeEnv }
import server/config
import ../client { put, put_for, red_key, summary }
import ../hub { Hub }
import ../message { Kind, Message }

pub const not_found = "4.04 there's no such reading"

// With this, a check's first timeout is always 2 s, and a client's first message id is 0.
data NoJitter {}

NoJitter is Random {
  fn below(self, _n: Int) -> Int { 0 }
  fn bytes(self, n: Int) -> List<u8> { List.filled(n, u8(0)) }
}

// A hub, its clock, and a counter for the ids of requests.
pub data Bench { hub: Hub, now: MonotonicTime, request_id: u16 = 0 }

// Observe numbers wrap after 838.9 s, which is a few seconds into each test.
pub fn Bench.new(keys_setting: Str = client.keys_setting) -> Bench {
  var env = FakeEnv.new()
  env.vars["MACHINE_KEYS"] = keys_setting
  keys = with Env = take env { config.tokens_from_env("MACHINE_KEYS") }
  now = Clock.monotonic()
  Bench { hub: Hub(keys, now - 835s), now }
}

// The ports are all on one host. Machines write from port 99.
pub fn peer(port: Int) -> Peer { fake_sender([10, 0, 0, 1], u16(port)) }

pub fn Bench.send_from(edit self, sender: Peer, sent: Message) -> Message? {
  with Random = NoJitter {} { @hub.receive(sender, sent.encode(), @now) }
}

// Sends a message with the id that it has, so that it can be sent again as a copy.
pub fn Bench.send(edit self, port: Int, sent: Message) -> Message? { @send_from(peer(port), sent) }

pub fn Bench.next_request_id(edit self) -> u16 {
  @request_id +%= 1
  @request_id
}

// Sends a request with a new id, and returns its reply.
pub fn Bench.ask(edit self, port: Int, asked: Message) -> Message {
  id = @next_request_id()
  @send(port, Message { ..asked, id }) else panic("no reply")
}

// These three return the reply's status and payload, as in "2.05 idle".
pub fn Bench.write(edit self, path: Str, value: Str) -> Text {
  summary(@ask(99, put(path, red_key, value, 0)))
}

pub fn Bench.write_for(edit self, ttl: Str, path: Str, value: Str) -> Text {
  summary(@ask(99, put_for(ttl, path, red_key, value, 0)))
}

pub fn Bench.read(edit self, path: Str) -> Text { summary(@ask(98, client.get(path, 0))) }

// Acknowledges or resets a notice that went to `to`.
pub fn Bench.answer(edit self, to: Peer, kind: Kind, id: u16) {
  expect @send_from(to, Message { kind, id }) is none
}

pub fn Bench.answer_if_check(edit self, to: Peer, notice: Message) {
  if notice.kind is :confirmable { @answer(to, :acknowledgment, notice.id) }
}

pub fn Bench.give_turn(edit self) -> (Peer, Message)? {
  with Random = NoJitter {} { @hub.wake_next(@now) }
}

// Gives every turn that's due, and answers nothing.
pub fn Bench.due_notices(edit self) -> List<(Peer, Message)> {
  var notices = List<(Peer, Message)>()
  while @hub.next_deadline() is some(due) and due <= @now {
    if @give_turn() is some(notice) { notices.push(notice) }
  }

  notices
}

// Gives every turn that's due, and then answers the checks.
pub fn Bench.answered_notices(edit self) -> List<(Peer, Message)> {
  notices = @due_notices()
  for (to, notice) in notices { @answer_if_check(to, notice) }
  notices
}

// The tokens and values of `answered_notices`, in alphabetical order. A check has a question mark,
// as in "a cutting?".
pub fn Bench.heard(edit self) -> List<Text> {
  @answered_notices().map(((_, notice)) => "{notice.token.utf8_lossy()} {marked(notice)}").sorted()
}

// A notice's value, with a question mark if it's a check.
pub fn marked(notice: Message) -> Text {
  "{notice.payload.utf8_lossy()}{if notice.kind is :confirmable { "?" } else { "" }}"
}
