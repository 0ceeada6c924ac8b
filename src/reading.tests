fn number_in(text: Str) -> Number? { Value.read(text).number }

test number_in {
  "21.5"               => 21.5
  " -3\n"              => -3
  "1e3"                => 1000
  "21.299999999999997" => 21.3
  "1e-400"             => 0
  "1799000000000"      => 1_799_000_000_000
  "cutting"            => none
  "3 jobs"             => none
  "nan"                => none
  "1e13"               => none
  "-1e9999"            => none
}

test "a number is rounded from all of its digits, and not by way of a float" {
  expect number_in("1799000000.123456501") == 1_799_000_000.123457
  expect number_in("-9000000000000.0000011") == -9_000_000_000_000.000001
  expect number_in("0.00000050000000000000000001") == 0.000001
  expect number_in("9223372036854.7758074") == 9_223_372_036_854.775807
  expect number_in("9223372036854.7758075") is none
  expect has_moved("9000000000000.0000001", "9000000000000.0005001", 0.0005)
}

test "a tie goes to the even millionth, and any exponent is read" {
  expect number_in(each("0.0000015", "0.000002500", "25e-7", "2e-0006")) == 0.000002
  expect number_in(each("5e-7", "-.0000005", "9e-8", "0e99999999999999999999")) == 0
  expect number_in("6e-7") == 0.000001 and number_in("-1e0001") == -10
  expect number_in("1e99999999999999999999") is none
}

test "a number counts as words only once it's too large, whatever its exponent" {
  expect number_in(each("9e0012", "0.0009e0016", "9000000e0006")) == 9e12
  expect number_in("1e0012") == 1e12
  expect number_in(each("1e0013", "93e0011", "-1e0013", "99999999999999999999e-0001")) is none
}

test "a number with nine places is within half a millionth" (millionths: Int, more: u16) {
  billionths = i128(millionths / 2) * 1000 + more
  number = number_in(decimal.text(billionths, 9)) else panic("not a number")
  expect -500 <= i128(number.units) * 1000 - billionths <= 500
}

expect Value.read("007\n").text == "007"
expect Value.read("x".repeat(256)) succeeds
expect Value.read("x".repeat(257)) fails :too_long
expect Value.read([0xff]) fails :not_text
expect Value.read(" ") fails :empty

fn has_moved(from: Str, to: Str, step: Step) -> Bool {
  Value.read(to).has_moved_from(Value.read(from), step)
}

test has_moved {
  "0.1", "0.3", 0.2      => true
  "0.3", "0.1", 0.2      => true
  "0.1", "0.299999", 0.2 => false
  "-1", "1", 2           => true
  "-9e12", "9e12", 9e12  => true
  "20", "20.000001", 0   => true
  "20", "20.0", 0        => false
  "idle", "cutting", 100 => true
  "idle", "idle", 0      => false
  "20", "fault", 100     => true
  "fault", "20", 100     => true
  "1e13", "10e12", 100   => true
  "1.1", "1.10", 0       => false
}

fn has_crossed(from: Str, to: Str, lower: Number?, upper: Number?) -> Bool {
  Value.read(to).has_crossed_from(Value.read(from), Limits { lower, upper })
}

test has_crossed {
  "24", "25", none, 25         => false
  "25", "25.000001", none, 25  => true
  "25", "25.0000004", none, 25 => false
  "26", "25.0", none, 25       => true
  "26", "9e12", none, 25       => false
  "24", "-9e12", none, 25      => false
  "0", "-1", -1, none          => false
  "-1", "-1.000001", -1, none  => true
  "-2", "9e12", -1, none       => true
  "-2", "2", -1, 1             => true
  "5", "5.1", 5, 5             => true
  "5", "4.9", 5, 5             => true
  "-9e12", "9e12", none, none  => false
  "fault", "26", none, 25      => false
  "26", "offline", none, 25    => false
}
