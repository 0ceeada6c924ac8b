// These tests give the hub real datagrams, and choose the time themselves.
import net { fake_sender }
import system { FakeEnv }
import server/config
import ./client { observe, put, red_key, summary }

// With this, a check's first timeout is always 2 s.
data NoJitter {}

NoJitter is Random {
  fn below(self, _n: Int) -> Int { 0 }
  fn bytes(self, n: Int) -> List<u8> { List.filled(n, u8(0)) }
}

fn env_with_keys() -> FakeEnv {
  var env = FakeEnv.new()
  env.vars["MACHINE_KEYS"] = client.keys_setting
  env
}

with Random = NoJitter {}, Env = env_with_keys()

// A hub, its clock, and a counter for the ids of requests.
type Bench { hub: Hub, now: MonotonicTime, request_id: u16 = 0 }

fn Bench.new() -> Bench {
  now = Clock.monotonic()
  Bench { hub: Hub(config.tokens_from_env("MACHINE_KEYS"), now), now }
}

fn peer(port: Int) -> Peer { fake_sender([10, 0, 0, 1], u16(port)) }

fn Bench.ask(edit self, port: Int, asked: Message) -> Message {
  @request_id +%= 1

  bytes = Message { ..asked, id: @request_id }.encode()
  @hub.receive(peer(port), bytes, @now) else panic("no reply")
}

fn Bench.write(edit self, path: Str, value: Str) -> Text {
  summary(@ask(99, put(path, red_key, value, 0)))
}

fn Bench.answer(edit self, to: Peer, kind: Kind, id: u16) {
  expect @hub.receive(to, Message { kind, id }.encode(), @now) is none
}

fn Bench.due_notices(edit self) -> List<(Peer, Message)> {
  var notices = List<(Peer, Message)>()
  while @hub.next_deadline() is some(due) and due <= @now {
    if @hub.wake_next(@now) is some(notice) { notices.push(notice) }
  }

  notices
}

// The model is written from SPEC.md and README.md, in whole seconds, and calls none of the server.
type Two = Int where 0 <= it <= 1
type Small = Int where 0 <= it <= 5
data Who { port: Two, token: Two }
data Asked { reading: Two, st: Small, pmin: Small, pmax_over_pmin: Small }

type Step =
  | write(reading: Two, value: Small)
  | register(Who, Asked)
  | deregister(Who)
  | acknowledge(Who)
  | reset(Who)
  | toggle_answering(port: Two)
  | pass(seconds: Small)
  | pass_a_minute

data Watch {
  who: Who,
  asked: Asked,
  sent: Int,
  sent_at: Int,
  has_had_notice: Bool = false,
  tries: Int = 0,
  tried_at: Int = 0,
  answered_at: Int? = none,
  notices_since_answer: Int = 0,
}

fn Asked.pmax(self) -> Int { max(1, @pmin + @pmax_over_pmin * @pmax_over_pmin * 3) }

// Returns what the observer is sent in this second.
fn Watch.turn(edit self, value: Int, now: Int) -> Text? {
  if @tries > 0 and now < @tried_at + 2.pow(@tries) { return none }

  qualifies = value != @sent and (value - @sent).abs() >= @asked.st
  is_due = (qualifies and now >= @sent_at + @asked.pmin) or now >= @sent_at + @asked.pmax()
  if @tries == 0 and not is_due { return none }

  if is_due {
    @sent = value
    @sent_at = now
    @has_had_notice = true
    @notices_since_answer += 1
  }

  is_trusted = @answered_at is some(at) and now < at + 60 and @notices_since_answer < 10
  if @tries > 0 or not is_trusted {
    @tries += 1
    @tried_at = now
  }

  if @tries > 5 { return none }
  line(@who, is_check: @tries > 0, is_repeat: not is_due, "2.05 {@sent}")
}

fn line(who: Who, is_check: Bool, is_repeat: Bool, contents: Str) -> Text {
  "{who.port}/{who.token} check={is_check} repeat={is_repeat} {contents}"
}

// The real hub beside the model, with the id of the last notice that each observer has seen.
type World {
  bench: Bench,
  watches: List<Watch> = [],
  values: [Int; 2] = [0, 0],
  second: Int = 0,
  is_answering: [Bool; 2] = [true, false],
  last_ids: Map<Who, u16> = Map(),
}

fn World.answer(edit self, who: Who, kind: Kind) {
  @bench.answer(peer(who.port), kind, @last_ids.get(who) else return)
  if kind is :reset {
    return @watches.retain(watch => watch.who != who or not watch.has_had_notice)
  }

  for edit watch in @watches {
    if watch.who != who or watch.tries == 0 { continue }
    watch.tries = 0
    watch.answered_at = @second
    watch.notices_since_answer = 0
  }
}

fn World.compare_notices(edit self) {
  var expected = List<Text>(), actual = List<Text>(), to_answer = List<Who>()
  for edit watch in @watches {
    if watch.turn(@values[watch.asked.reading], @second) is some(text) { expected.push(text) }
  }

  @watches.retain(watch => watch.tries <= 5)
  for (to, notice) in @bench.due_notices() {
    who = Who { port: if to == peer(0) { 0 } else { 1 }, token: Int(notice.token[0] - '0') }
    is_repeat = @last_ids.put(who, notice.id) == notice.id
    actual.push(line(who, notice.kind is :confirmable, is_repeat, summary(notice)))
    if notice.kind is :confirmable and @is_answering[who.port] { to_answer.push(who) }
  }

  expect actual.sorted() == expected.sorted()
  for who in to_answer { @answer(who, :acknowledgment) }
  if not to_answer.is_empty() { @compare_notices() }
}

fn World.pass(edit self, seconds: Int) {
  for _ in 0..seconds {
    @second += 1
    @bench.now += 1s
    @compare_notices()
  }
}

fn World.apply(edit self, step: Step) {
  match step {
    :write(number, value) => {
      expect @bench.write("red/{number}", "{value}") == "2.04"
      @values[number] = value
    }
    :register(who, asked) => {
      target = "red/{asked.reading}?st={asked.st}&pmin={asked.pmin}&pmax={asked.pmax()}"
      value = @values[asked.reading]
      expect summary(@bench.ask(who.port, observe(target, "{who.token}", 0))) == "2.05 {value}"
      @watches.retain(watch => watch.who != who)
      @watches.push(Watch { who, asked, sent: value, sent_at: @second })
    }
    :deregister(who) => {
      _ = @bench.ask(who.port, client.stop_observing("red/0", "{who.token}", 0))
      @watches.retain(watch => watch.who != who)
    }
    :acknowledge(who) => @answer(who, :acknowledgment)
    :reset(who) => @answer(who, :reset)
    :toggle_answering(port) => @is_answering[port] = not @is_answering[port]
    :pass(seconds) => @pass(seconds)
    :pass_a_minute => @pass(60)
  }

  @compare_notices()
}

type Steps = List<Step> where it.size <= 30

test "the hub sends just what a plain model does" (first: [Asked; 4], steps: Steps) {
  var world = World { bench: Bench() }
  for number in 0..2 { expect world.bench.write("red/{number}", "0") == "2.01" }
  for n, asked in first {
    world.apply(:register(Who { port: n / 2, token: n % 2 }, asked))
  }

  // Going round several times reaches the tenth notice and the last attempt.
  for _ in 0..6 {
    for step in steps { world.apply(step) }
  }

  world.pass(140)
}

test "a client that has used up its message ids gets the latest value once some are free" {
  set_time_limit(120s)
  var bench = Bench(), seen = Set<u16>()
  _ = bench.write("red/temp", "start")
  for token in 0..256 { _ = bench.ask(0, observe("red/temp", "{token}", 0)) }
  for value in 0..260 {
    _ = bench.write("red/temp", "{value}")
    for (to, notice) in bench.due_notices() {
      expect seen.add(notice.id)
      if notice.kind is :confirmable { bench.answer(to, :acknowledgment, notice.id) }
    }
  }

  expect seen.size == 65_536

  // A request that would need an id for its response is dropped, and has no effect.
  write = Message { ..put("red/temp", red_key, "dropped", 0), kind: :non_confirmable }
  expect bench.hub.receive(peer(0), write.encode(), bench.now) is none

  bench.now += 246s
  expect bench.due_notices().is_empty()
  bench.now += 1s
  expect bench.due_notices().map(((_, notice)) => summary(notice)) == List.filled(256, "2.05 259")
}

test "a machine's quota of readings stops only its new ones" {
  var bench = Bench()
  for n in 0..1000 { expect bench.write("red/{n}", "1") == "2.01" }
  expect bench.write("red/extra", "1") == "4.03 this machine has too many readings"
  expect bench.write("red/0", "2") == "2.04"
  expect summary(bench.ask(0, put("blue/extra", client.blue_key, "1", 0))) == "2.01"
}

test "a host that's over its quota gets the value with no Observe option, and no notices" {
  var bench = Bench()
  _ = bench.write("red/temp", "20")
  for token in 0..1000 { _ = bench.ask(0, observe("red/temp", "{token}", 0)) }
  response = bench.ask(1, observe("red/temp", "late", 0))
  expect summary(response) == "2.05 20" and client.number_option(response, 6) is none

  _ = bench.write("red/temp", "21")
  notices = bench.due_notices()
  expect notices.size == 1000 and notices.all(((to, _)) => to == peer(0))
}

test "whatever a request holds, it's answered with its id and token" (junk: Message, method: u8) {
  var bench = Bench()
  _ = bench.write("red/temp", "20")
  valid = observe("red/temp?st=1", "t", 0)
  options =
    valid.options + junk.options.map(option => client.option(option.number % 41, option.value))
  response = bench.ask(0, Message { ..valid, code: 1 + method % 4, options, payload: junk.payload })
  expect response.kind == :acknowledgment and response.id == bench.request_id
  expect response.token == ['t'] and response.code >> 5 is 2 | 4 | 5
}
