type Seconds = Int where 0 <= it <= 3
data Times { deadline: Seconds, due: Seconds }

fn Times.after(self, start: MonotonicTime) -> Deadline {
  Deadline { at: start + 1s * @deadline, due: start + 1s * @due }
}

type Step = push(Times) | remove(at: u8) | set(at: u8, Times) | set_all(List<(u8, Times)>)

// The model is a plain list of positions and their times, in the order that they were set.
type Model = List<(Int, Times)>

fn set_in(edit model: Model, at: Int, times: Times) {
  model.retain(kept => kept.0 != at or kept.1 == times)
  model.push_unique((at, times))
}

// With 100 to begin with, `set_all` takes both of its ways.
test "deadlines agree with a plain list" (steps: List<Step>, now: Seconds) {
  start = Clock.monotonic()
  var deadlines = Deadlines(), model: Model = []
  for step in List.filled(each(0, 100), Step.push(Times { deadline: 2, due: 2 })) + steps {
    size = model.size
    match step {
      :push(times) => {
        deadlines.push(times.after(start))
        model.push((size, times))
      }
      :remove(number) => if size > 0 {
        deadlines.swap_remove(number % size)
        model.retain(kept => kept.0 != number % size)
        if edit model.first_where(kept => kept.0 == size - 1) is some(last) {
          last.0 = number % size
        }
      }
      :set(number, times) => if size > 0 {
        deadlines.set(number % size, times.after(start))
        set_in(edit model, number % size, times)
      }
      :set_all(changes) => if size > 0 {
        deadlines.set_all(changes.map(((number, times)) => (number % size, times.after(start))))
        for (number, times) in changes { set_in(edit model, number % size, times) }
      }
    }

    first = model.sorted_by(kept => (kept.1.deadline, kept.1.due)).first()
    expect deadlines.next_deadline() == first.map(kept => kept.1.after(start).at)
    expect deadlines.first_due(start + 1s * now)
      == if first is some((at, times)) and times.deadline <= now { at } else { none }
  }
}

test "of deadlines that are put off to the same time, the one that was due soonest is first" {
  start = Clock.monotonic()
  var deadlines = Deadlines()
  for due in [3s, 2s, 1s] {
    deadlines.push(Deadline { at: start + 3s, due: start + due })
  }

  expect deadlines.first_due(start + 2s) is none and deadlines.first_due(start + 3s) == 2
  deadlines.set(0, Deadline { at: start + 3s, due: start })
  expect deadlines.first_due(start + 3s) == 0
}
