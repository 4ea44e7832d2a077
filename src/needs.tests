import ./evidence { Condition }

const noon = Moment.from_seconds(1_800_000_000)

test "a fresh report from a sender who isn't believed leaves an obstacle in need of a look" {
  report = Report { condition: each(Condition.all), seen: noon }
  expect needs_look([Witness { report, trust: 39 }], noon)
  expect not needs_look([Witness { report, trust: 40 }], noon)
}
