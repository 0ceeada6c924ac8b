fn read(query: Str) -> Conditions { Conditions.read(query.words().map(word => copy word)) }

test read {
  ""                            => Conditions { step: 0, gap: 0s, silence: 5m }
  "st=0.5 pmin=2 pmax=60"       => Conditions { step: 0.5, gap: 2s, silence: 60s }
  "c.pmax=1 c.pmin=0.25 c.st=3" => Conditions { step: 3, gap: 250ms, silence: 1s }
  "pmin=10 pmax=10"             => Conditions { step: 0, gap: 10s, silence: 10s }
  "pmin=86400"                  => Conditions { step: 0, gap: 24h, silence: 24h }
}

test "a condition that can't be met is refused, and not ignored" {
  expect read(each("st=-1", "st=big", "st=", "st=0.0000001")) fails :bad_step
  expect read(each("step=1", "st", "st=1 c.st=2", "pmin=1 pmin=1")) fails :unknown_condition
}

test "periods have to be in order and in range" {
  query =
    each("pmin=-1", "pmin=soon", "pmax=", "pmin=3 pmax=2", "pmax=0.999", "pmax=86401", "pmin=9e15")
  expect read(query) fails :bad_period
}
