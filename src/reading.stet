// A machine's readings: what they're called, what they hold, and what counts as a change.
import decimal { Written }
import ./rounding

pub const max_value_size = 256

pub data Name { machine: Text, reading: Text }

// Numbers are exact to six places, so that a move from 0.1 to 0.3 reaches a step of 0.2.
pub type Number = Decimal(6)
pub type Step = Number where it >= 0

// `text` is what the machine wrote. It's either a number, or words such as "cutting". A number
// that's too large to compare counts as words.
pub type Value { pub readonly text: Text, pub readonly number: Number? }
  // The number is the one that the text spells, exactly or else to the nearest millionth.
  claim if decimal.split(@text) is some(written) {
    if Number.read(@text) is some(exact) {
      @number == exact
    } else if @number is some(number) {
      is_nearest(number, written)
    } else {
      is_too_large(written)
    }
  } else {
    @number is none
  }
  // The same text never counts as a number one time and as words another.
  claim @number == number_of(@text)

spec fn is_nearest(number: Number, written: Written) -> Bool {
  size = if written.is_negative { -number.units } else { number.units }
  rounding.is_nearest(size, written.whole.bytes + written.fraction.bytes, written.scale() + 6)
}

spec fn is_too_large(written: Written) -> Bool {
  rounding.is_too_large(written.whole.bytes + written.fraction.bytes, written.scale() + 6)
}

// What stands in for a value that its machine isn't there to give.
pub const offline = Value { text: "offline", number: none }

pub type BadValue = too_long | not_text | empty

pub fn Value.read(payload: [u8]) -> Value fails BadValue {
  claim if succeeds { result.text == payload.utf8()?.trim() }

  // No value is refused for what it says, since that would leave the one before it on show.
  claim succeeds
    == (payload.size <= 256 and payload.utf8() is some(given) and not given.trim().is_empty())

  if payload.size > max_value_size { fail :too_long }
  text = (payload.utf8() else fail :not_text).trim()
  if text.is_empty() { fail :empty }
  Value { text, number: number_of(text) }
}

fn number_of(text: Str) -> Number? {
  written = try decimal.split(text)
  Number.read(text) else rounded(written)
}

// Machines often print floats in full, as in 21.299999999999997.
fn rounded(written: Written) -> Number? {
  proved require rounding.are_digits(written.whole.bytes + written.fraction.bytes)
  claim if result is some(number) { is_nearest(number, written) } else { is_too_large(written) }

  size = try rounding.nearest(written.digits(), written.scale() + 6)
  Number.units(if written.is_negative { -size } else { size })
}

// Steps only apply between two numbers. With words on either side, any difference counts.
pub spec fn is_change(from: Value, to: Value, step: Step) -> Bool {
  match (from.number, to.number) {
    (some(a), some(b)) =>
      a != b and (b.units >= a.units + step.units or b.units <= a.units - step.units)
    else => from.text != to.text
  }
}

pub fn Value.has_moved_from(self, earlier: Value, step: Step) -> Bool {
  claim result == is_change(earlier, self, step)

  if @number is some(to) and earlier.number is some(from) {
    distance = i128(max(to, from).units) - i128(min(to, from).units)
    distance > 0 and distance >= step.units
  } else {
    @text != earlier.text
  }
}

// An observer's limits, which split numbers into three ranges. A number at a limit is normal.
pub data Limits { lower: Number?, upper: Number? } where are_in_order(lower, upper)

pub fn are_in_order(lower: Number?, upper: Number?) -> Bool {
  not (lower is some(low) and upper is some(high) and low > high)
}

type Range = low | normal | high

fn Limits.range_of(self, number: Number) -> Range {
  if @upper is some(limit) and number > limit { return :high }
  if @lower is some(limit) and number < limit { return :low }
  :normal
}

// One of two numbers is past a limit, and the other isn't.
pub spec fn is_crossing(from: Value, to: Value, limits: Limits) -> Bool {
  from.number is some(a)
    and to.number is some(b)
    and ((limits.upper is some(upper) and (a > upper) != (b > upper))
      or (limits.lower is some(lower) and (a < lower) != (b < lower)))
}

pub fn Value.has_crossed_from(self, earlier: Value, limits: Limits) -> Bool {
  claim result == is_crossing(earlier, self, limits)

  @number is some(to)
    and earlier.number is some(from)
    and limits.range_of(to) != limits.range_of(from)
}

// Between two numbers, only a crossing. Otherwise, any difference.
pub spec fn is_change_of_state(from: Value, to: Value, limits: Limits) -> Bool {
  is_crossing(from, to, limits)
    or (from.text != to.text and (from.number, to.number) is not (some(_), some(_)))
}

pub fn Value.is_new_state_after(self, earlier: Value, limits: Limits) -> Bool {
  claim result == is_change_of_state(earlier, self, limits)

  if @number is none or earlier.number is none { return @text != earlier.text }
  @has_crossed_from(earlier, limits)
}
