// Which notices are checks, and what becomes of those that are lost or answered late.
import ./bench { peer }
import ./display { Display }

// It has yet to answer "1 cutting?", and the retry will be "3 paused?".
pub fn slow_display() -> Display {
  var door = Display("state", "idle")
  door.write_at(1, "cutting", answers: false)
  door.write_at(2, "paused", answers: false)
  door
}

// The state changes every 2 s until `end`, and each notice is answered just after the next is sent.
pub fn lagging_display(end: Int) -> Display {
  var door = slow_display()
  for second in 3..=end by 2 {
    door.answer_at(second, (second - 3) / 2)
    door.write_at(second, "job {second}", answers: false)
  }

  door
}

test "every change of state is a check" {
  var door = Display("state", "idle")
  for n, state in ["cutting", "paused", "cutting", "idle"] { door.write_at(n + 1, state) }
  door.wait_until(300)
  expect door.log == ["1 cutting?", "2 paused?", "3 cutting?", "4 idle?"]
}

test "a change of state that's lost is sent again, which doesn't put off the longest silence" {
  var door = Display("state", "idle")
  door.write_at(1, "cutting")
  door.write_at(2, "paused", answers: false)
  door.wait_until(302)
  expect door.log == ["1 cutting?", "2 paused?", "4 paused?", "302 paused?"]
  expect door.notices[2] == door.notices[1]
}

test "a change to words or from them is a check, and later checks are counted from it" {
  var door = Display("temp?st=1", "20")
  for second in 1..=12 { door.write_at(second, "{20 + second}") }
  door.write_at(13, "fault")
  for second in 14..=24 { door.write_at(second, "{19 + second}") }
  expect door.log.size == 24
  expect door.log.filter(line => line.ends_with("?"))
    == ["1 21?", "11 31?", "13 fault?", "14 33?", "24 43?"]
}

test "the same words again aren't a change of state" {
  var door = Display("state?pmax=2", "idle")
  door.wait_until(6)
  expect door.log == ["2 idle?", "4 idle", "6 idle"]
}

test "sending a change of state again neither waits for a quiet period nor starts one" {
  var door = Display("state?pmin=5", "idle")
  door.write_at(1, "cutting")
  door.write_at(6, "paused")
  door.write_at(7, "cutting")
  door.write_at(11, "paused", answers: false)
  door.write_at(15, "idle")
  door.wait_until(300)
  expect door.log == ["5 cutting?", "11 paused?", "13 paused?", "16 idle?"]
}

test "a late answer doesn't stand for the change of state that a retry carried" {
  var door = slow_display()
  door.answer_at(5, 0)
  door.wait_until(303)
  expect door.log == ["1 cutting?", "3 paused?", "7 paused?", "303 paused?"]
  expect door.notices[2] == door.notices[1]
}

test "a late answer doesn't stand for the crossing that a retry carried" {
  var gadget = Display("temp?st=2&gt=25", "20")
  gadget.write_at(1, "24", answers: false)
  gadget.write_at(2, "25.1", answers: false)
  gadget.answer_at(5, 0)
  gadget.wait_until(299)
  expect gadget.log == ["1 24?", "3 25.1?", "7 25.1?"]
}

test "a late answer doesn't stand for the lapse that a retry carried" {
  var door = Display("state", "idle")
  door.write_at(1, "cutting", answers: false, ttl: 1)
  door.answer_at(5, 0)
  door.wait_until(300)
  expect door.log == ["1 cutting?", "3 offline?", "7 offline?"]
}

test "after a late answer, the new state gets five attempts, and then the observer is forgotten" {
  var door = slow_display()
  answered_at = each(5, 20, 60)
  door.answer_at(answered_at, 0)
  door.log.clear()
  door.wait_until(answered_at + 63, answers: false)
  expect door.log == [2, 4, 8, 16, 32].map(wait => "{answered_at + wait} paused?")
  expect door.bench.hub.next_deadline() is not none
  door.wait_until(answered_at + 64, answers: false)
  expect door.bench.hub.next_deadline() is none
}

test "the new state isn't sent again if it's answered too, in either order" {
  var door = slow_display()
  for place in each([0, 1], [1, 0]) { door.answer_at(5, place) }
  door.wait_until(300)
  expect door.log == ["1 cutting?", "3 paused?"]
}

test "after a late answer, a newer notice that's due takes the repeat's place" {
  var door = slow_display()
  door.answer_at(5, 0)
  door.write_at(6, "idle")
  door.wait_until(300)
  expect door.log == ["1 cutting?", "3 paused?", "7 idle?"]
}

test "an answer is late even if the state has since changed back" {
  var door = slow_display()
  door.write_at(4, "cutting", answers: false)
  door.answer_at(8, 0)
  door.wait_until(300)
  expect door.log == ["1 cutting?", "3 paused?", "7 cutting?", "10 cutting?"]
}

test "an answer to a change of state or to a later number ends the check, but no earlier one does" {
  var door = Display("temp", "20")
  for (second, value) in [(1, "fault"), (2, "21"), (4, "22")] {
    door.write_at(second, value, answers: false)
  }

  place = each(0..3)
  door.answer_at(8, place)
  door.wait_until(300)
  expect door.log[..3] == ["1 fault?", "3 21?", "7 22?"]
  expect door.log[3..].join(" ") == if place == 0 { "10 22?" } else { "" }
}

test "the repeat after a late answer neither waits for a quiet period nor starts one" {
  var door = Display("state?pmin=10", "idle")
  door.write_at(10, "cutting", answers: false)
  door.write_at(11, "paused", answers: false)
  door.answer_at(25, 0)
  door.write_at(26, "idle")
  door.wait_until(300)
  expect door.log[3..] == ["24 paused?", "27 paused?", "34 idle?"]
}

test "a run of late answers doesn't hold back the new state" {
  var door = slow_display()
  for second in 4..=10 { door.answer_at(second, 0) }
  expect door.log == ["1 cutting?", "3 paused?", "6 paused?", "8 paused?", "10 paused?"]
}

test "late answers can't keep a notice's id in use until it comes round again" {
  var door = slow_display()
  for second in 4..=185 { door.answer_at(second, 0) }

  // The answer at 122 s is the last that comes within two minutes of the notice.
  expect door.log.last_items(5) == [124, 126, 130, 138, 154].map(second => "{second} paused?")
  expect door.bench.hub.next_deadline() is not none
  door.answer_at(186, 0)
  expect door.bench.hub.next_deadline() is none
}

test "however long a check lasts, a reset doesn't count once its id could have been reused" {
  var door = lagging_display(247)
  second = each(247, 248)
  door.wait_until(second)
  door.bench.answer(peer(0), :reset, door.notices[0].id)
  expect (door.bench.hub.next_deadline() is none) == (second == 247)
}

type Small = Int where 0 <= it <= 7

// A notice or its answer only arrives when a step says so, which may be late, twice or never.
// That includes the response to a non-confirmable registration. `back` counts from the latest.
type Event =
  | write(choice: Small)
  | wait(seconds: Small)
  | register_again
  | deliver_notice(back: Small)
  | deliver_answer(back: Small)

// The display has been told the first of `values`, which the writes choose from. Returns what it
// ends up showing and what was last written, or none if it has been forgotten.
fn Display.live_through(edit self, events: [Event], values: [Str]) -> (Text, Text)? {
  var second = 0, written = values[0], delivered = List<Int>()
  for event in events {
    match event {
      :write(choice) => {
        written = values[choice % values.size]
        second += 2
        @write_at(second, written, answers: false)
      }
      :wait(seconds) => second += seconds
      :register_again => if @bench.hub.next_deadline() is not none {
        @register_at(second, :non_confirmable, answers: false)
      }
      :deliver_notice(back) => if not @notices.is_empty() {
        delivered.push(max(0, @notices.size - 1 - back))
      }
      :deliver_answer(back) => if delivered.last_items(back + 1).first() is some(place) {
        @answer_at(second, place)
      }
    }

    @wait_until(second, answers: false)
  }

  // Then the network mends. A display shows the newest notice that it has had.
  mended_at = @notices.size
  @wait_until(second + 100)
  if @bench.hub.next_deadline() is none { return none }
  for place in mended_at..@notices.size { delivered.push(place) }
  shown = delivered.max().map(place => @notices[place].payload.utf8_lossy()) else values[0]
  (shown, written)
}

test "whatever is lost or late, a display that's still observing ends up with the state" (
  events: List<Event>,
) {
  var door = Display("state?pmax=86400", "idle")
  (shown, written) = door.live_through(events, ["idle", "cutting", "paused"]) else return
  expect shown == written
}

test "whatever is lost or late, a gadget that's still observing ends up in the right range" (
  events: List<Event>,
) {
  ranges: [[Str]; 3] = [["20", "10", "25"], ["25.1", "30"], ["9.9", "5"]]
  var gadget = Display("temp?st={each(0, 2, 100)}&lt=10&gt=25&pmax=86400", "20")
  (shown, written) = gadget.live_through(events, ranges[0] + ranges[1] + ranges[2]) else return
  expect ranges.any(range => range.has(shown) and range.has(written))
}
