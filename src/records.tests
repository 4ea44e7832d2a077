fn trust_after(marks: [Mark]) -> Int {
  var record = Record()
  for mark in marks { record.add(mark) }
  record.trust()
}

expect trust_after([]) == 50
expect trust_after([:upheld]) == 60
expect trust_after([:contradicted]) == credible_trust
expect trust_after([:contradicted, :contradicted]) == 33

test "only the last twenty marks count" {
  good = List.filled(50, Mark.upheld)
  bad = List.filled(20, Mark.contradicted)
  expect trust_after(good + bad) == 8
  expect trust_after(bad + good) == 91
}

expect mark_for(0, 0) is none and mark_for(0, 1) is none and mark_for(1, 2) is none
expect mark_for(1, 0) == :upheld and mark_for(0, 2) == :contradicted
