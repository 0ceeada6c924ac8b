type Seconds = Int where 0 <= it <= 3
data Times { deadline: Seconds, due: Seconds }

fn Times.after(self, start: MonotonicTime) -> Turn {
  Turn { deadline: start + 1s * @deadline, due: start + 1s * @due }
}

type Step = push(Times) | remove(at: u8) | set(at: u8, Times) | set_all(List<(u8, Times)>)

// The model is a plain list of positions and their times, in the order that they were set.
type Model = List<(Int, Times)>

fn set_in(edit model: Model, at: Int, times: Times) {
  model.retain(turn => turn.0 != at or turn.1 == times)
  model.push_unique((at, times))
}

// With 100 to begin with, `set_all` takes both of its ways.
test "turns agree with a plain list" (steps: List<Step>, now: Seconds) {
  start = Clock.monotonic()
  var turns = Turns(), model: Model = []
  for step in List.filled(each(0, 100), Step.push(Times { deadline: 2, due: 2 })) + steps {
    size = model.size
    match step {
      :push(times) => {
        turns.push(times.after(start))
        model.push((size, times))
      }
      :remove(number) => if size > 0 {
        turns.swap_remove(number % size)
        model.retain(turn => turn.0 != number % size)
        if edit model.first_where(turn => turn.0 == size - 1) is some(last) {
          last.0 = number % size
        }
      }
      :set(number, times) => if size > 0 {
        turns.set(number % size, times.after(start))
        set_in(edit model, number % size, times)
      }
      :set_all(changes) => if size > 0 {
        turns.set_all(changes.map(((number, times)) => (number % size, times.after(start))))
        for (number, times) in changes { set_in(edit model, number % size, times) }
      }
    }

    first = model.sorted_by(turn => (turn.1.deadline, turn.1.due)).first()
    expect turns.next_deadline() == first.map(turn => turn.1.after(start).deadline)
    expect turns.first_due(start + 1s * now)
      == if first is some((at, times)) and times.deadline <= now { at } else { none }
  }
}

test "of turns that are put off to the same time, the one that was due soonest is first" {
  start = Clock.monotonic()
  var turns = Turns()
  for due in [3s, 2s, 1s] { turns.push(Turn { deadline: start + 3s, due: start + due }) }
  expect turns.first_due(start + 2s) is none and turns.first_due(start + 3s) == 2
  turns.set(0, Turn { deadline: start + 3s, due: start })
  expect turns.first_due(start + 3s) == 0
}
