// What an observer asks for in its query, as in ?st=0.5&gt=25&pmin=2&pmax=60.
import ./reading { Limits, Number, Step }
import ./request { Refusal, read_seconds }

const default_silence = 5m
pub const min_silence = 1s

// RFC 7641 has a server check on each observer at least once a day, which takes a notice.
pub const max_silence = 24h

// `gap` is the quiet period after each notice, and `silence` is the longest time without one.
pub data Conditions { step: Step, limits: Limits, gap: Duration, silence: Duration }
  where 0s <= gap <= silence, min_silence <= silence <= max_silence

pub fn Conditions.read(query: [Text]) -> Conditions fails Refusal {
  var asked_step: Step? = none, asked_gap: Duration? = none, asked_silence: Duration? = none
  var lower: Number? = none, upper: Number? = none
  for parameter in query {
    (name, given) = parameter.cut('=')
    text = given else fail :unknown_condition

    // LwM2M uses the short names, and the IETF's conditional attributes begin with "c.".
    match name.trim_prefix("c.") {
      "st" if asked_step is none => asked_step = read_step(text) else fail :bad_step
      "lt" if lower is none => lower = Number.read(text) else fail :bad_limit
      "gt" if upper is none => upper = Number.read(text) else fail :bad_limit
      "pmin" if asked_gap is none => asked_gap = read_seconds(text) else fail :bad_period
      "pmax" if asked_silence is none => asked_silence = read_seconds(text) else fail :bad_period
      else => fail :unknown_condition
    }
  }

  gap = asked_gap else 0s
  silence = asked_silence else max(gap, default_silence)
  if not (0s <= gap <= silence and min_silence <= silence <= max_silence) { fail :bad_period }
  if not reading.are_in_order(lower, upper) { fail :bad_limit }
  Conditions { step: asked_step else 0, limits: Limits { lower, upper }, gap, silence }
}

fn read_step(text: Str) -> Step? { Step.of(try Number.read(text)) }
