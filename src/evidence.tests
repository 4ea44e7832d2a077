import ./records

const noon = Moment.from_seconds(1_800_000_000)

fn phone(number: Int) -> Sender { Sender("2547{number.zero_pad(8)}") }

fn Evidence.tell(edit self, number: Int, condition: Condition, age: Duration) {
  @hear(phone(number), Report { condition, seen: noon - age }, noon)
}

test "a sender's latest report is the one that's kept, in whatever order they arrive" (
  reports: [(Condition, Bool)],
) {
  var evidence = Evidence()
  for (condition, is_late) in reports {
    evidence.tell(1, condition, if is_late { 1h } else { 0s })
  }

  latest = if reports.all(report => report.1) {
    copy reports
  } else {
    reports.filter(it => not it.1)
  }

  conditions = evidence.reports.values().map(report => report.condition)
  if reports.is_empty() {
    expect conditions == []
  } else {
    expect conditions == [if latest.any(it => it.0 is :broken) { :broken } else { :working }]
  }
}

test "past the quota, the oldest report makes way" {
  var evidence = Evidence()
  for number in 0..max_witnesses { evidence.tell(number, :working, 1m * number) }
  evidence.tell(500, :broken, 0s)
  expect evidence.reports.size == max_witnesses
  expect evidence.reports.has(phone(500)) and not evidence.reports.has(phone(max_witnesses - 1))
}

test "a sender can correct a report that was dated by a clock that ran fast" {
  var evidence = Evidence()
  evidence.tell(1, :working, -10h)
  evidence.tell(1, :broken, 0s)
  expect evidence.reports.values() == [Report { condition: :broken, seen: noon }]
}

test "an alarm, even a repeat, forgets just the reports of working over five minutes ahead" {
  is_repeat = each(false, true)
  var evidence = Evidence()
  if is_repeat { evidence.tell(1, :broken, 2h) }
  evidence.tell(2, :working, -5m)
  evidence.tell(3, :broken, -3h)
  for ahead in [5m + 1us, 3h] {
    evidence.hear(phone(4), Report { condition: :working, seen: noon + ahead }, noon + ahead)
  }

  evidence.tell(5, :working, -5m - 1us)
  expect evidence.reports.has(phone(4))

  evidence.tell(1, :broken, 1h)
  expect Set.of(evidence.reports.keys()) == phones([1, 2, 3])
  expect Set.of(evidence.judgments_due.keys()) == phones([1, 2, 3])
  expect not evidence.to_answer_for.has(phone(4)) and not evidence.earlier_looks.has(phone(4))
}

test "an alarm that's only forwarded again forgets nothing" {
  var evidence = Evidence()
  evidence.tell(1, :broken, 1h)
  evidence.tell(2, :working, -3h)
  evidence.tell(1, :broken, 1h)
  expect evidence.reports.size == 2
}

test "an alarm pushes nobody out of a full quota, if what it forgets makes room" {
  var evidence = Evidence()
  for number in 1..max_witnesses { evidence.tell(number, :working, 1h) }
  evidence.tell(0, :working, -3h)
  evidence.tell(500, :broken, 0s)
  expect evidence.reports.size == max_witnesses and not evidence.reports.has(phone(0))
}

test "a report is forgotten after 72 hours" {
  var evidence = Evidence()
  evidence.tell(1, :broken, 72h)
  evidence.tell(2, :broken, 72h - 1s)
  evidence.forget_expired(noon)
  expect evidence.reports.keys() == [phone(2)]
}

fn phones(numbers: [Int]) -> Set<Sender> { Set.of(numbers.map(number => phone(number))) }

test "a report is judged once, after an hour, by other credible senders who looked at that time" {
  var evidence = Evidence()
  evidence.tell(1, :working, 0s)
  evidence.tell(2, :broken, 30m)
  evidence.tell(3, :broken, 1h)
  evidence.tell(4, :working, 3h)

  var with_a_liar = copy evidence
  expect with_a_liar.judge(phones([1, 2, 4]), noon + 1h).is_empty()

  everyone = phones([1, 2, 3, 4])
  expect evidence.judge(everyone, noon + 59m).is_empty()
  expect evidence.judge(everyone, noon + 1h) == Map.of_pairs([(phone(1), :contradicted)])

  evidence.tell(1, :working, 0s)
  expect evidence.judge(everyone, noon + 2h).is_empty()
}

test "a sender who keeps changing their mind is still judged on time" {
  var evidence = Evidence()
  for number in 1..=3 { evidence.tell(number, :broken, 0s) }
  evidence.hear(phone(3), Report { condition: :working, seen: noon + 59m }, noon + 59m)
  expect evidence.judge(phones([1, 2, 3]), noon + 1h) == Map.of_pairs([(phone(3), :contradicted)])
}

fn Evidence.say(edit self, number: Int, condition: Condition, after_noon: Duration) {
  @hear(phone(number), Report { condition, seen: noon + after_noon }, noon + after_noon)
}

type Minutes = Int where 0 <= it < 110

test "no repeats before or after a report let it escape being contradicted" (
  hours_before: [u8],
  minutes_after: [Minutes],
  changes_mind: Bool,
) {
  var evidence = Evidence()
  for number in 1..=3 { evidence.say(number, :broken, 0s) }
  for hours in hours_before { evidence.tell(4, :working, 1h * Int(hours % 70)) }
  evidence.say(4, :working, 10m)
  if changes_mind { evidence.say(4, :broken, 10m + 1s) }
  for minutes in minutes_after { evidence.say(4, :working, 10m + 1m * minutes) }
  evidence.say(4, :working, 119m)
  expect evidence.judge(phones([1, 2, 3, 4]), noon + 2h).get(phone(4)) == :contradicted
  expect evidence.to_answer_for.is_empty()
}

test "a sender who corrects a slip is judged on the correction" {
  var evidence = Evidence()
  for number in 1..=3 { evidence.say(number, :broken, 0s) }
  evidence.say(4, :working, 10m)
  evidence.say(4, :broken, 11m)
  expect evidence.judge(phones([1, 2, 3, 4]), noon + 2h).get(phone(4)) == :upheld
}

test "a flood of repeats takes room for each minute, and not for each report" {
  var evidence = Evidence()
  for second in 0..600 { evidence.say(1, :working, 1s * second) }
  expect evidence.to_answer_for[phone(1)].size == 10
}

test "a sender who is pushed out and comes back isn't upheld again by the same report" {
  var evidence = Evidence()
  evidence.say(1, :working, 0s)
  evidence.say(2, :working, 30m)
  expect evidence.judge(phones([1, 2]), noon + 1h) == Map.of_pairs([(phone(1), :upheld)])
  for number in 100..199 {
    evidence.hear(phone(number), Report { condition: :broken, seen: noon + 20m }, noon + 1h)
  }

  evidence.forget_expired(noon + 1h)
  expect not evidence.reports.has(phone(1))

  evidence.say(1, :working, 65m)
  expect evidence.reports.has(phone(1)) and evidence.reports.has(phone(2))
  expect not evidence.judge(phones([1, 2]), noon + 3h).has(phone(1))
}

type Witness = Int where 1 <= it <= 4
type Gap = Int where 0 <= it <= 150

// The witnesses never change their minds. The sender's own report may arrive long after theirs.
test "a sender is judged by everyone who looked at the time, however often they've repeated it" (
  conditions: [Condition; 4],
  looks: [(Witness, Gap)],
  position: u8,
) {
  condition = each(Condition.all)
  var evidence = Evidence(), minutes = 0, times = List<(Witness, Int)>()
  for (witness, gap) in looks.first_items(24) {
    minutes += gap
    times.push((witness, minutes))
    evidence.say(witness, conditions[witness - 1], 1m * minutes)
    _ = evidence.judge(phones([1, 2, 3, 4]), noon + 1m * minutes)
  }

  seen = minutes * Int(position) / 255
  now = noon + 1m * minutes
  evidence.forget_expired(now)
  evidence.hear(phone(9), Report { condition, seen: noon + 1m * seen }, now)

  counted = times.filter(((witness, time)) => {
    is_against_alarm = condition is :broken and conditions[witness - 1] is :working
    seen - (if is_against_alarm { 0 } else { 60 }) <= time <= seen + 60
  })

  near = Set.of(counted.map(it => it.0))
  agreeing = near.count(witness => conditions[witness - 1] == condition)
  expect evidence.judge(phones([1, 2, 3, 4]), now + 1h).get(phone(9))
    == records.mark_for(agreeing, near.size - agreeing)
}

// Two witnesses keep finding it working. The alarm is tried on each side of each of their times.
test "an alarm is contradicted just by looks at its date or up to an hour after" (gaps: [Gap]) {
  var witnessed = Evidence(), last = 0s, looks = List<Duration>()
  for gap in gaps.first_items(12) {
    last += 1m * gap
    looks.push(last)
    for number in 1..=2 { witnessed.say(number, :working, last) }
  }

  for look in looks {
    for offset in [-1h - 1us, -1h, 0s, 1us] {
      var evidence = copy witnessed
      seen = look + offset
      evidence.hear(phone(9), Report { condition: :broken, seen: noon + seen }, noon + last)
      mark = evidence.judge(phones([1, 2]), noon + last + 1h).get(phone(9))
      expect (mark == :contradicted) == looks.any(time => seen <= time <= seen + 1h)
    }
  }
}

test "a witness who has since said the opposite is left out of a judgment" {
  var evidence = Evidence()
  for number in 1..=2 { evidence.say(number, :broken, 0s) }
  evidence.say(3, :working, 10m)
  evidence.say(2, :broken, 20m)
  evidence.say(2, :working, 90m)
  expect not evidence.judge(phones([1, 2, 3]), noon + 2h).has(phone(3))
}

test "a witness who repeats every minute for days has about one time kept for each hour" {
  var evidence = Evidence()
  for minutes in 0..(100 * 60) {
    evidence.forget_expired(noon + 1m * minutes)
    evidence.say(1, :working, 1m * minutes)
    _ = evidence.judge(Set(), noon + 1m * minutes)
  }

  expect evidence.earlier_looks[phone(1)].size <= 72
  evidence.forget_expired(noon + 172h)
  expect evidence.earlier_looks.is_empty()
}
