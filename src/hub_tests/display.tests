// One observer on a bench, for tests that follow what it's sent second by second.
import net { Peer }
import ../client { observe }
import ../message { Kind, Message }
import ./bench { Bench, marked, peer }

// It has port 0 and the token "d", and registers at 0 s. `log` has the second and the value of each
// of the `notices` that it has been sent since, with a question mark for a check: "1 cutting?".
pub data Display {
  bench: Bench,
  start: MonotonicTime,
  target: Text,
  first_response: Message,
  log: List<Text> = [],
  notices: List<Message> = [],
}

// `target` is one of red's readings, with any conditions, as in "temp?st=2". Before the display
// registers, that's written with `value` and `ttl`, unless `value` is none.
pub fn Display.new(
  target: Str,
  value: Str?,
  ttl: Int? = none,
  kind: Kind = :confirmable,
) -> Display {
  var bench = Bench()
  if value is some(first) { expect write_to(edit bench, target, first, ttl) == "2.01" }
  first_response = register_for(edit bench, target, kind)
  Display { start: bench.now, bench, target, first_response }
}

fn write_to(edit bench: Bench, target: Str, value: Str, ttl: Int?) -> Text {
  path = "red/{target.cut('?').0}"
  seconds = ttl else return bench.write(path, value)
  bench.write_for("{seconds}", path, value)
}

fn register_for(edit bench: Bench, target: Str, kind: Kind) -> Message {
  bench.ask(0, Message { ..observe("red/{target}", "d", 0), kind })
}

fn Display.hear(edit self, to: Peer, notice: Message, answers: Bool) {
  @log.push("{(@bench.now - @start).float_seconds()} {marked(notice)}")
  @notices.push(notice)
  if answers { @bench.answer_if_check(to, notice) }
}

// Gives every turn on time, up to and including `second`.
pub fn Display.wait_until(edit self, second: Int, answers: Bool = true) {
  end = @start + 1s * second
  while @bench.hub.next_deadline() is some(due) and due <= end {
    @bench.now = max(@bench.now, due)
    (to, notice) = @bench.give_turn() else continue
    @hear(to, notice, answers)
  }

  @bench.now = end
}

pub fn Display.write_at(
  edit self,
  second: Int,
  value: Str,
  answers: Bool = true,
  ttl: Int? = none,
) {
  @wait_until(second, answers)
  expect write_to(edit @bench, @target, value, ttl) == "2.04"
  @wait_until(second, answers)
}

// Registers with the same token and conditions, and logs the response as a notice.
pub fn Display.register_at(edit self, second: Int, kind: Kind, answers: Bool = true) {
  @wait_until(second, answers)
  response = register_for(edit @bench, @target, kind)
  @hear(peer(0), response, answers)
}

// Acknowledges the notice at `place` in the log, and none of those that come meanwhile.
pub fn Display.answer_at(edit self, second: Int, place: Int) {
  @wait_until(second, answers: false)
  @bench.answer(peer(0), :acknowledgment, @notices[place].id)
}
