fn value(text: Str) -> Value {
  Value.read(text) catch _ { panic("not a value") }
}

// Each word of `script` is the reading during one second, starting with the registration. The
// result has the same form, with the value that was sent in each second, or else a dot.
fn notices(query: Str, script: Str) -> Text {
  values = script.words().map(word => value(word))
  start = Clock.monotonic()
  asked = Conditions.read(query.words().map(word => copy word))
  var observer = Observer(asked, values[0], start), sent: List<Text> = [values[0].text]
  for second in 1..values.size {
    action = observer.wake(values[second], start + 1s * second)
    sent.push(if action is :notify { observer.last.value.text } else { "." })
  }

  sent.join(" ")
}

test "with no conditions, every change is sent" {
  expect notices("", "1 2 2 idle idle 2") == "1 2 . idle . 2"
}

test "slow drift adds up to a step" {
  expect notices("st=3", "10 11 12 13 14 15 16") == "10 . . 13 . . 16"
  expect notices("st=3", "10 12 8 12 8 7") == "10 . . . . 7"
}

test "a held change goes out when the quiet period ends, with the latest value" {
  expect notices("st=3 pmin=3", "10 20 21 21 30 30 30") == "10 . . 21 . . 30"
}

test "a held change that no longer qualifies is dropped, and starts no quiet period" {
  expect notices("st=3 pmin=3", "10 20 11 11 20") == "10 . . . 20"
}

test "the longest silence sends the current value, which later changes are measured from" {
  expect notices("st=3 pmax=3", "10 11 12 12 13 15 15 15 15") == "10 . . 12 . 15 . . 15"
}

test "Observe numbers rise even within one tick, and wrap at 24 bits" {
  now = Clock.monotonic()
  epoch = now - 50us * 0xff_fffe
  var observer = Observer(Conditions.read([]), value("1"), now)
  expect observer.last.observe_number(epoch) == 0xff_fffe
  expect observer.wake(value("2"), now) is :notify
  expect observer.last.observe_number(epoch) == 0xff_ffff

  renewed = Observer(observer.conditions, value("2"), now, observer.last.stamp)
  expect renewed.last.observe_number(epoch) == 0
}
