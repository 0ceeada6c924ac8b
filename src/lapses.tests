type Letter = a | b | c
type Seconds = Int where 0 <= it <= 3
type Step = set(Letter, Seconds) | cancel(Letter)

fn name_of(letter: Letter) -> Name { Name { machine: "red", reading: letter.name } }

test "lapses agree with a plain list" (steps: List<Step>, now: Seconds) {
  start = Clock.monotonic()
  var lapses = Lapses(), model = List<(Name, Seconds)>()
  for step in steps {
    match step {
      :set(letter, seconds) => {
        name = name_of(letter)
        lapses.set(name, start + 1s * seconds)
        model.retain(lapse => lapse.0 != name or lapse.1 == seconds)
        model.push_unique((name, seconds))
      }
      :cancel(letter) => {
        name = name_of(letter)
        lapses.cancel(name)
        model.retain(lapse => lapse.0 != name)
      }
    }

    first = model.sorted_by(lapse => lapse.1).first()
    expect lapses.next_deadline() == first.map(lapse => start + 1s * lapse.1)
    expect lapses.first_due(start + 1s * now)
      == if first is some(lapse) and lapse.1 <= now { lapse.0 } else { none }
  }
}
