type Name = a | b | c
type Seconds = Int where 0 <= it <= 3
type Step = set(Name, Seconds) | cancel(Name)

test "timers agree with a plain list" (steps: List<Step>, now: Seconds) {
  start = Clock.monotonic()
  var timers = Timers<Name>(), model = List<(Name, Seconds)>()
  for step in steps {
    match step {
      :set(name, seconds) => {
        timers.set(name, start + 1s * seconds)
        model.retain(timer => timer.0 != name or timer.1 == seconds)
        model.push_unique((name, seconds))
      }
      :cancel(name) => {
        timers.cancel(name)
        model.retain(timer => timer.0 != name)
      }
    }

    first = model.sorted_by(timer => timer.1).first()
    expect timers.next_deadline() == first.map(timer => start + 1s * timer.1)
    expect timers.first_due(start + 1s * now)
      == if first is some(timer) and timer.1 <= now { timer.0 } else { none }
  }
}
