fn value(text: Str) -> Value {
  Value.read(text) catch _ { panic("not a value") }
}

// A new observer, whose registration was confirmable.
fn registered(conditions: Conditions, current: Value, now: MonotonicTime) -> Observer {
  Observer(conditions, current, now, none, :acknowledgment(0))
}

// Each word of `script` is the reading during one second, starting with the registration. The
// result has the same form, with the value that was sent in each second, or else a dot. The
// observer answers every check at once.
fn notices(query: Str, script: Str) -> Text {
  values = script.words().map(word => value(word))
  start = Clock.monotonic()
  asked = Conditions.read(query.words().map(word => copy word))
  var observer = registered(asked, values[0], start), sent: List<Text> = [values[0].text]
  for second in 1..values.size {
    now = start + 1s * second
    action = observer.wake(values[second], now, 1, 2s)
    observer.acknowledge(1, now)
    sent.push(if action is :notify { observer.last.value.text } else { "." })
  }

  sent.join(" ")
}

test "with no conditions, every change is sent" {
  expect notices("", "1 2 2 idle idle 2") == "1 2 . idle . 2"
}

test "slow drift adds up to a step" {
  expect notices("st=3", "10 11 12 13 14 15 16") == "10 . . 13 . . 16"
  expect notices("st=3", "10 12 8 12 8 7") == "10 . . . . 7"
}

test "a held change goes out when the quiet period ends, with the latest value" {
  expect notices("st=3 pmin=3", "10 20 21 21 30 30 30") == "10 . . 21 . . 30"
}

test "a held change that no longer qualifies is dropped, and starts no quiet period" {
  expect notices("st=3 pmin=3", "10 20 11 11 20") == "10 . . . 20"
}

test "the longest silence sends the current value, which later changes are measured from" {
  expect notices("st=3 pmax=3", "10 11 12 12 13 15 15 15 15") == "10 . . 12 . 15 . . 15"
}

test "a crossing is sent whatever the step, and later changes are measured from it" {
  expect notices("st=3 gt=10", "9 10 11 13 14 11 10") == "9 . 11 . 14 11 10"
  expect notices("gt=10", "8 9 9 11 12") == "8 9 . 11 12"
}

test "a crossing waits for the quiet period, and is dropped if the value is back by then" {
  expect notices("st=5 gt=10 pmin=3", "10 11 12 12 10 10 10") == "10 . . 12 . . 10"
  expect notices("st=5 gt=10 pmin=3", "10 11 10 10 11") == "10 . . . 11"
}

test "Observe numbers rise even within one tick, and wrap at 24 bits" {
  now = Clock.monotonic()
  epoch = now - 50us * 0xff_fffe
  var observer = registered(Conditions.read([]), value("1"), now)
  expect observer.last.observe_number(epoch) == 0xff_fffe
  expect observer.wake(value("2"), now, 1, 2s) is :notify
  expect observer.last.observe_number(epoch) == 0xff_ffff

  renewed = Observer(observer.conditions, value("2"), now, observer.last.stamp, :acknowledgment(0))
  expect renewed.last.observe_number(epoch) == 0
}

test "of numbers, the first notice is a check, and so is every tenth, and any after a minute" {
  now = Clock.monotonic()
  var observer = registered(Conditions.read([]), value("0"), now), checks = List<Int>()
  for n in 1..=25 {
    expect observer.wake(value("{n}"), now, u16(n), 2s) is :notify
    if observer.is_being_checked() { checks.push(n) }
    observer.acknowledge(u16(n), now)
  }

  expect checks == [1, 11, 21]
  expect observer.wake(value("0"), now + 59s, 26, 2s) is :notify and not observer.is_being_checked()
  expect observer.wake(value("1"), now + 60s, 27, 2s) is :notify and observer.is_being_checked()
}

test "a silent observer is tried five times and forgotten, whether or not the reading changes" {
  start = Clock.monotonic()
  keeps_changing = each(false, true)
  var observer = registered(Conditions.read([]), value("start"), start)
  var seen = List<(Int, Action)>()
  for second in 0..=62 {
    current = value(if keeps_changing { "{second}" } else { "0" })
    action = observer.wake(current, start + 1s * second, u16(second), 2s)
    if action is not :wait { seen.push((second, action)) }
  }

  retry = if keeps_changing { Action.notify } else { Action.repeat }
  expect seen == [(0, :notify), (2, retry), (6, retry), (14, retry), (30, retry), (62, :forget)]
}

test "a late answer to an earlier attempt counts, but one to an earlier check doesn't" {
  start = Clock.monotonic()
  var observer = registered(Conditions.read([]), value("0"), start)
  expect observer.wake(value("1"), start, 1, 2s) is :notify
  expect observer.wake(value("2"), start + 2s, 2, 2s) is :notify
  observer.acknowledge(1, start + 3s)
  expect not observer.is_being_checked()

  expect observer.wake(value("3"), start + 2m, 3, 2s) is :notify
  observer.acknowledge(2, start + 2m)
  expect observer.is_being_checked()
}

test "Observe numbers rise across the epoch" {
  now = Clock.monotonic()
  var observer = registered(Conditions.read([]), value("1"), now)
  expect observer.last.observe_number(now + 1us) == 0xff_ffff
  expect observer.wake(value("2"), now, 1, 2s) is :notify
  expect observer.last.observe_number(now + 1us) == 0
}
