type Name = a | b | c
type Seconds = Int where 0 <= it <= 3
type Step = set(Name, Seconds) | cancel(Name)

test "timers agree with a plain list" (steps: List<Step>, now: Seconds) {
  start = Clock.monotonic()
  var timers = Timers<Name>(), model = List<(Name, Seconds)>()
  for step in steps {
    match step {
      :set(name, seconds) => {
        timers.set(name, start + 1s * seconds)
        model.retain(timer => timer.0 != name or timer.1 == seconds)
        model.push_unique((name, seconds))
      }
      :cancel(name) => {
        timers.cancel(name)
        model.retain(timer => timer.0 != name)
      }
    }

    first = model.sorted_by(timer => timer.1).first()
    expect timers.next_deadline() == first.map(timer => start + 1s * timer.1)
    expect timers.first_due(start + 1s * now)
      == if first is some(timer) and timer.1 <= now { timer.0 } else { none }
  }
}

test "of keys that are put off to the same time, the one that was due soonest is first" {
  start = Clock.monotonic()
  var timers = Timers<Name>()
  timers.set(:a, start + 3s)
  timers.set(:b, start + 3s, put_off_from: start + 2s)
  timers.set(:c, start + 3s, put_off_from: start + 1s)
  expect timers.first_due(start + 2s) is none and timers.first_due(start + 3s) == Name.c
  timers.set(:a, start + 3s, put_off_from: start)
  expect timers.first_due(start + 3s) == Name.a
}
