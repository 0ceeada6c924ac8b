fn read(query: Str) -> Conditions { Conditions.read(query.words().map(word => copy word)) }

test read {
  ""                            => Conditions { step: 0, gap: 0s, silence: 5m, .. }
  "st=0.5 pmin=2 pmax=60"       => Conditions { step: 0.5, gap: 2s, silence: 60s, .. }
  "c.pmax=1 c.pmin=0.25 c.st=3" => Conditions { step: 3, gap: 250ms, silence: 1s, .. }
  "pmin=10 pmax=10"             => Conditions { step: 0, gap: 10s, silence: 10s, .. }
  "pmin=86400"                  => Conditions { step: 0, gap: 24h, silence: 24h, .. }
}

test "a condition that can't be met is refused, and not ignored" {
  expect read(each("st=-1", "st=big", "st=", "st=0.0000001")) fails :bad_step
  expect read(each("step=1", "st", "st=1 c.st=2", "pmin=1 pmin=1")) fails :unknown_condition
}

fn limits_in(query: Str) -> Limits { read(query).limits }

test limits_in {
  "st=2"                  => Limits { lower: none, upper: none }
  "gt=25"                 => Limits { lower: none, upper: 25 }
  "lt=-1e3"               => Limits { lower: -1000, upper: none }
  "c.gt=0.5 c.lt=-0.5"    => Limits { lower: -0.5, upper: 0.5 }
  "lt=5 gt=5.0000000"     => Limits { lower: 5, upper: 5 }
  "lt=-9e12 gt=-0.000001" => Limits { lower: -9e12, upper: -0.000001 }
}

test "a limit has to be an exact number, given once, and lt can't be above gt" {
  expect read(each("gt=x", "lt=", "lt=1.0000001", "gt=1e13")) fails :bad_limit
  expect read(each("lt=5 gt=4", "gt=-2 lt=-1.999999")) fails :bad_limit
  expect read(each("gt", "c.lt", "gt=1 c.gt=2", "lt=0 lt=0")) fails :unknown_condition
}

test "periods have to be in order and in range" {
  query =
    each("pmin=-1", "pmin=soon", "pmax=", "pmin=3 pmax=2", "pmax=0.999", "pmax=86401", "pmin=9e15")
  expect read(query) fails :bad_period
}
