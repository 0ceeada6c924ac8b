fn number_in(text: Str) -> Number? { Value.read(text).number }

test number_in {
  "21.5"               => 21.5
  " -3\n"              => -3
  "1e3"                => 1000
  "21.299999999999997" => 21.3
  "1e-400"             => 0
  "1799000000000"      => 1_799_000_000_000
  "cutting"            => none
  "3 jobs"             => none
  "nan"                => none
}

expect Value.read("007\n").text == "007"
expect Value.read("x".repeat(256)) succeeds
expect Value.read("x".repeat(257)) fails :too_long
expect Value.read([0xff]) fails :not_text
expect Value.read(" ") fails :empty
expect Value.read("1e13") fails :number_too_large
expect Value.read("-1e9999") fails :number_too_large

fn has_moved(from: Str, to: Str, step: Step) -> Bool {
  Value.read(to).has_moved_from(Value.read(from), step)
}

test has_moved {
  "0.1", "0.3", 0.2      => true
  "0.3", "0.1", 0.2      => true
  "0.1", "0.299999", 0.2 => false
  "-1", "1", 2           => true
  "-9e12", "9e12", 9e12  => true
  "20", "20.000001", 0   => true
  "20", "20.0", 0        => false
  "idle", "cutting", 100 => true
  "idle", "idle", 0      => false
  "20", "fault", 100     => true
  "fault", "20", 100     => true
}
