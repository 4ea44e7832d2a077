import random

const noon = Moment.from_seconds(1_800_000_000)

fn works(age: Duration, trust: Trust = 50) -> Witness {
  Witness { report: Report { condition: :working, seen: noon - age }, trust }
}

fn broke(age: Duration, trust: Trust = 50) -> Witness {
  Witness { report: Report { condition: :broken, seen: noon - age }, trust }
}

fn verdict_on(witnesses: [Witness], now: Moment) -> Verdict {
  verdict(Testimony { witnesses }, now)
}

// The verdict to go by at `when`, as it's asked for at noon.
fn plan_on(witnesses: [Witness], when: Moment) -> Verdict {
  verdict_to_plan(Testimony { witnesses }, noon, when)
}

test "a lone report settles the matter until it's too old" {
  expect verdict_on([], noon) == :unknown
  expect verdict_on([works(24h - 1ms)], noon) == :working
  expect verdict_on([works(24h)], noon) == :unknown
  expect verdict_on([broke(72h - 1ms)], noon) == :broken
  expect verdict_on([broke(72h)], noon) == :unknown
}

test "a weight halves every three hours" {
  expect freshness(3h) == freshness(0s) / 2 and freshness(7h) == freshness(1h) / 4  // rounded down
  minutes = each(0..400)
  expect freshness(1m * minutes) > freshness(1m * (minutes + 1))
}

test "the newer of two conflicting reports wins, once it's enough newer" {
  expect verdict_on([broke(0s), works(0s)], noon) == :disputed
  expect verdict_on([broke(105m), works(0s)], noon) == :disputed
  expect verdict_on([broke(106m), works(0s)], noon) == :working
  expect verdict_on([broke(0s), works(106m)], noon) == :broken
}

test "two witnesses outweigh one, and a good record outweighs a newcomer" {
  expect verdict_on([broke(10m), broke(0s), works(5m)], noon) == :broken
  expect verdict_on([broke(0s, 75), works(0s)], noon) == :broken
  expect verdict_on([broke(0s, 74), works(0s)], noon) == :disputed
  expect verdict_on([broke(0s, 99), works(0s), works(0s)], noon) == :disputed
}

test "a sender with a poor record settles nothing alone" {
  expect verdict_on([works(0s, 39)], noon) == :unknown
  expect verdict_on([broke(0s, 39)], noon) == :unknown
  expect verdict_on([works(0s, 20), works(0s, 20)], noon) == :working
}

test "one credible alarm puts a crowd's reports in doubt, until enough have looked again" {
  crowd = List.filled(20, works(10m))
  expect verdict_on(crowd + [broke(10m)], noon) == :disputed
  expect verdict_on(crowd + [broke(5m), works(0s, 39)], noon) == :disputed
  expect verdict_on(crowd + [broke(5m), works(0s)], noon) == :disputed
  expect verdict_on(crowd + [broke(5m), works(0s), works(0s)], noon) == :working
  expect verdict_on(crowd + [broke(5m, 39)], noon) == :working
}

test "an old outage doesn't come back when the report of its repair goes stale" {
  expect verdict_on([broke(40h), works(30h)], noon) == :disputed
}

test "credible witnesses end an outage by seeing it work later, whatever the weights" {
  expect verdict_on([broke(10m), broke(5m), works(0s)], noon) == :disputed
  crowd = List.filled(20, broke(10m))
  expect verdict_on(crowd + [works(10m - 1us, 40)], noon) == :disputed
  expect verdict_on(crowd + [works(5m, 20), works(0s, 20)], noon) == :disputed
  expect verdict_on(crowd + [works(0s, 39)], noon) == :broken
  expect verdict_on(crowd + [works(10m)], noon) == :broken
  expect verdict_on(crowd + [works(5m), broke(5m, 40)], noon) == :broken
}

test "a report of broken lends its trust to a later one, until a repair has been seen" {
  expect verdict_on([broke(61m), works(60m), broke(0s, 39)], noon) == :disputed
  expect verdict_on([broke(20h), works(10h, 39), broke(0s, 39)], noon) == :broken
  expect verdict_on([broke(20h), works(10h), broke(0s, 39)], noon) == :disputed
  expect verdict_on([broke(20h), works(11h, 20), works(10h, 20), broke(0s, 39)], noon) == :disputed
  expect verdict_on([broke(20h), works(10h), broke(1h, 20), broke(0s, 20)], noon) == :broken
}

test "a clock that was set back hides no alarm, and confirms nothing" {
  expect verdict_on([works(1h), broke(-10h)], noon) == :broken
  expect verdict_on([works(-10h)], noon) == :unknown
}

type Hours = Int where -80 <= it <= 80

test "the order of the witnesses doesn't matter, and one more alarm never confirms anything" (
  drawn: [(Bool, Hours, Trust)],
  age: Hours,
  trust: Trust,
) {
  witnesses = drawn.map(it => if it.0 { works(1h * it.1, it.2) } else { broke(1h * it.1, it.2) })
  before = verdict_on(witnesses, noon)
  expect verdict_on(witnesses.reversed(), noon) == before
  expect before is :working
    or verdict_on(witnesses + [broke(1h * age, trust)], noon) is not :working
}

type Minutes = Int where 0 <= it < 24 * 60
type PoorTrust = Int where 0 < it < credible_trust

// The first day's reports are drawn, and then some people look again. The rumor is on the next day.
test "once something is found working, it takes credible senders to find it broken" (
  first_day: [(Bool, Minutes, Trust)],
  looked_again: [Trust],
  rumor_age: Minutes,
  rumor_trust: PoorTrust,
) {
  earlier = first_day.map(it => {
    if it.0 { works(25h + 1m * it.1, it.2) } else { broke(25h + 1m * it.1, it.2) }
  })

  witnesses = earlier + looked_again.map(trust => works(24h, trust))
  if looked_again.sum(trust => Int(trust)) < credible_trust { return }
  if verdict_on(witnesses, noon - 24h) is not :working { return }

  expect verdict_on(witnesses + [broke(1m * rumor_age, rumor_trust)], noon) is not :broken

  // A newcomer who has the weight is still believed.
  if witnesses.size <= 80 { expect verdict_on(witnesses + [broke(0s)], noon) == :broken }
}

// The reports are whole half-lives apart, so their weights are exact and many of them tie.
test "broken takes 60% of the weight, and credible witnesses whom no repair has followed" {
  var rng = random.new(1)
  for _ in 0..5_000 {
    outage = draw_ages_and_trusts(edit rng)
    repair = draw_ages_and_trusts(edit rng)
    for_broken = weight_of(outage)
    unrepaired = outage.filter(it => trust_of(repair.filter(other => other.0 < it.0)) < 40)
    has_open_alarm = unrepaired.any(it => it.1 >= 40)
    for_working = weight_of(repair.filter(it => it.1 >= 40 or not has_open_alarm))
    has_weight = 100 * for_broken >= 60 * (for_broken + for_working)

    witnesses = outage.map(it => broke(3h * it.0, it.1)) + repair.map(it => works(3h * it.0, it.1))
    expect (verdict_on(witnesses, noon) is :broken) == (has_weight and trust_of(unrepaired) >= 40)
  }
}

test "working takes 60% of the weight, without those who looked before the last credible alarm" {
  var rng = random.new(2)
  for _ in 0..5_000 {
    outage = draw_ages_and_trusts(edit rng)
    repair = draw_ages_and_trusts(edit rng)
    later = repair.filter(it => outage.all(alarm => alarm.1 < 40 or it.0 < alarm.0))
    has_weight = 100 * weight_of(later) >= 60 * (weight_of(later) + weight_of(outage))

    witnesses = outage.map(it => broke(3h * it.0, it.1)) + repair.map(it => works(3h * it.0, it.1))
    expect (verdict_on(witnesses, noon) is :working) == (has_weight and trust_of(later) >= 40)
  }
}

fn draw_ages_and_trusts(edit rng: random.Rng) -> List<(Int, Trust)> {
  trusts: List<Trust> = [8, 20, 39, 40, 50, 91]
  List.filled_by(rng.below(6), _ => (rng.below(4), trusts[rng.below(trusts.size)]))
}

fn trust_of(drawn: [(Int, Trust)]) -> Int { drawn.sum(it => Int(it.1)) }

fn weight_of(drawn: [(Int, Trust)]) -> Int { drawn.sum(((age, trust)) => Int(trust) << (3 - age)) }

test "broken needs the weight from before each report expired, and after" {
  expect verdict_on([works(72h), broke(71h)], noon) == :unknown
  expect verdict_on([works(72h), works(71h, 8), broke(71h)], noon) == :disputed
  expect verdict_on([works(72h), broke(70h)], noon) == :broken
  expect verdict_on([works(72h), broke(72h), broke(71h)], noon) == :broken
  expect verdict_on([works(72h + 1s), broke(72h), broke(71h)], noon) == :broken

  // This was broken until the first report expired, and then disputed.
  expect verdict_on([broke(72h + 1s), works(72h), broke(71h)], noon) == :unknown
  expect verdict_on([works(24h * 400), broke(0s)], noon) == :broken
}

// Some are up to two hours past their 72, and the rest are in their last two.
fn draw_old_witnesses(edit rng: random.Rng) -> List<Witness> {
  trusts: List<Trust> = [8, 20, 33, 39, 40, 50, 91]
  List.filled_by(rng.below(8), _ => {
    (age, trust) = (70h + 5m * rng.below(48), trusts[rng.below(trusts.size)])
    if rng.below(2) == 0 { works(age, trust) } else { broke(age, trust) }
  })
}

// A report that's much newer than the rest mustn't even change how their weights are rounded.
test "after a credible alarm, a doubted report of working that's no repair changes no outage" {
  var rng = random.new(3)
  for _ in 0..20_000 {
    witnesses = draw_old_witnesses(edit rng)
    with_doubted = witnesses + [works(1m * rng.below(75 * 60), Trust(8 + rng.below(32)))]
    has_open_alarm = witnesses.any(alarm => {
      Report { condition, seen } = alarm.report
      later = with_doubted.filter(it => it.report.condition is :working and it.report.seen > seen)
      is_credible_alarm = condition is :broken and alarm.trust >= 40 and noon - seen < 72h
      is_credible_alarm and later.sum(it => Int(it.trust)) < 40
    })

    if has_open_alarm {
      expect (verdict_on(with_doubted, noon) is :broken) == (verdict_on(witnesses, noon) is :broken)
    }
  }
}

test "as reports expire, an outage lasts just while those that are left have always shown one" {
  var rng = random.new(4)
  for _ in 0..2_000 {
    witnesses = draw_old_witnesses(edit rng)
    var has_lasted = true
    for step in 0..=48 {
      now = noon - 2h + 5m * step
      left = witnesses.filter(witness => now - witness.report.seen < 72h)
      has_lasted = has_lasted and verdict_on(left, now) is :broken
      expect (verdict_on(witnesses, now) is :broken) == has_lasted
    }
  }
}

test "a plan keeps today's verdict, unless a confirmation won't last" {
  expect plan_on([works(1h)], noon + 23h - 1ms) == :working
  expect plan_on([works(1h)], noon + 23h) == :unknown
  expect plan_on([broke(0s)], noon + 24h * 30) == :broken
  expect plan_on([broke(0s), works(0s)], noon + 24h * 30) == :disputed

  // By then it would be disputed.
  expect plan_on([broke(10h), works(0s)], noon + 24h) == :unknown

  // The report that's still recent hasn't the trust alone.
  expect plan_on([works(20h, 20), works(0s, 20)], noon + 4h) == :unknown

  // A report that a fast clock dated confirms nothing now, so it confirms no plan.
  expect plan_on([works(-10h)], noon + 10h) == :unknown
}
