// Rounds a number from its decimal digits, however many there are.

// Whether `whole` is within a half of `digits` times 10^`power`. `pow10` is 1 for a negative power.
pub spec fn is_nearest(whole: Int, digits: [u8], power: Int) -> Bool {
  error = whole * pow10(-power) - value_of_digits(digits, 10) * pow10(power)
  -pow10(-power) <= 2 * error <= pow10(-power)
}

// Whether `digits` times 10^`power` is at least the largest Int.
pub spec fn is_too_large(digits: [u8], power: Int) -> Bool {
  value_of_digits(digits, 10) * pow10(power) >= Int.max_value() * pow10(-power)
}

pub spec fn are_digits(digits: [u8]) -> Bool {
  digits.size > 0 and every digit in digits { '0' <= digit <= '9' }
}

// Returns the Int that's nearest to `digits` times 10^`power`, and the even one of two that tie.
// Returns none if that's too large, or if there's anything but digits.
pub fn nearest(digits: [u8], power: Int) -> Int? {
  claim if result is some(whole) { whole >= 0 and is_nearest(whole, digits, power) }
  claim if result is none and are_digits(digits) { is_too_large(digits, power) }

  if not digits.all(digit => digit.is_digit()) { return none }
  if power >= 0 {
    whole = try digits.parse_digits(10)
    if whole == 0 { return 0 }
    proof pow10_grows(min(power, 19), power)
    return if power < 19 { whole.checked_mul(10.pow(power)) } else { none }
  }

  point = digits.size + power
  if point < 0 {
    proof split_value(digits, 0)
    proof pow10_grows(digits.size + 1, -power)
    return 0
  }

  proof split_value(digits, point)
  below = if point == 0 { 0 } else { try digits[..point].parse_digits(10) }
  is_tie = digits[point] == '5' and digits[point + 1..].all(digit => digit == '0')
  goes_up = if is_tie { below % 2 == 1 } else { digits[point] >= '5' }
  proof split_value(digits, point + 1)
  prove value_of_digits(digits[..point + 1], 10) == below * 10 + (digits[point] - '0')
  prove pow10(-power) == 10 * pow10(digits.size - (point + 1))
  if goes_up { below.checked_add(1) } else { below }
}

// The digits after the first `count` are worth less than one in the last of those places.
proof fn split_value(digits: [u8], count: Int) {
  require 0 <= count <= digits.size, every digit in digits { '0' <= digit <= '9' }
  decreases digits.size

  spec place = pow10(digits.size - count)
  spec rest = value_of_digits(digits, 10) - value_of_digits(digits[..count], 10) * place
  claim 0 <= rest < place
  claim if every at in count..digits.size { digits[at] == '0' } { rest == 0 }

  if count < digits.size { split_value(digits[..digits.size - 1], count) }
}
