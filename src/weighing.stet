// Weighs the conflicting reports on one obstacle, and reaches a verdict.
import ./evidence { Condition, Report }
import ./records { Trust, credible_trust }

// A report that something works confirms it for this long.
const recent = 24h

const half_life_minutes = 180

// What's left of a weight of 2^24 after each minute of one half-life.
const decay: List<u32> = List.filled_by(half_life_minutes, minutes => {
  left = F64(1 << 24) * 0.5.pow(F64(minutes) / F64(half_life_minutes))
  u32(left.to_int() else panic("it's between 2^23 and 2^24"))
})

pub type Verdict = working | broken | disputed | unknown

// One sender's latest report, and how far that sender is trusted.
pub data Witness { report: Report, trust: Trust }

// Every witness that's saved for one obstacle, including any whose report no longer counts.
// Leftover testimony has outlasted the reports that disputed it, which doesn't make it true.
pub data Testimony { witnesses: List<Witness>, is_leftover: Bool = false }

// Just the witnesses whose reports count at some moment. Most of the rules go by these alone.
data Standing { witnesses: List<Witness> }

fn Testimony.standing(self, now: Moment) -> Standing {
  Standing { witnesses: @witnesses.filter(witness => witness.report.stands(now)) }
}

// ## Verdicts

pub fn verdict(testimony: Testimony, now: Moment) -> Verdict {
  spec witnesses = testimony.witnesses

  // Nothing is called working unless someone saw it work in the last 24 hours, and later than every
  // report of broken from a sender with trust of 40 or more.
  claim if result is :working {
    witnesses.any(witness => confirms(witness.report, witnesses, now))
  }

  // Nothing is called broken unless someone reported that within 72 hours.
  claim if result is :broken { witnesses.any(witness => shows_broken(witness.report, now)) }

  // Nor if credible witnesses have seen it work since it was last reported broken.
  claim if result is :broken { is_unrepaired(witnesses, now) }

  standing = testimony.standing(now)

  // The code finds a repair just where the last claim does.
  prove every alarm in standing.witnesses {
    standing.has_repair_after(alarm.report.seen)
      == (trust_in_repair(witnesses, alarm.report.seen, now) >= 40)
  }

  if standing.witnesses.is_empty() { return :unknown }
  if standing.without_superseded().confirms_working(now) { return :working }
  if standing.shows_outage() and not testimony.owes_lead_to_forgetting(now) { return :broken }
  if standing.has_conflict() { :disputed } else { :unknown }
}

// The verdict to go by at `when`, which is now or later. It's the one that holds now, except that a
// confirmation has to last until then.
pub fn verdict_to_plan(testimony: Testimony, now: Moment, when: Moment) -> Verdict {
  // Nothing is called working on evidence that will be 24 hours old by then.
  claim if result is :working {
    testimony.witnesses.any(witness => shows_working(witness.report, when))
  }

  claim match verdict(testimony, now) {
    :working => result == if verdict(testimony, when) is :working { :working } else { :unknown }
    other => result == other
  }

  found = verdict(testimony, now)
  has_lapsed = found is :working and when != now and verdict(testimony, when) is not :working
  if has_lapsed { :unknown } else { found }
}

// Readers are warned by a report of "broken" that's dated after now, but no time is lost to it.
pub fn verdict_to_charge(testimony: Testimony, now: Moment) -> Verdict {
  claim if result is :broken {
    testimony.witnesses.any(witness => shows_broken_by(witness.report, now))
      and is_unrepaired(testimony.witnesses, now)
  }

  found = verdict(testimony, now)
  if found is not :broken { return found }
  is_reported = testimony.witnesses.any(witness => {
    witness.is_alarm() and witness.report.stands(now) and not witness.report.is_postdated(now)
  })

  if is_reported { :broken } else { :unknown }
}

fn Standing.has_conflict(self) -> Bool {
  @witnesses.any(witness => witness.report.condition != @witnesses[0].report.condition)
}

// ## Working

// However many people saw an elevator work, it may have failed since. A wasted trip costs more than
// a needless doubt, so only those who saw it after the last credible alarm can confirm it.
fn Standing.without_superseded(self) -> Standing {
  claim result.witnesses == @witnesses.filter(witness => not is_superseded(witness, @witnesses))

  alarm = @last_credible_alarm() else return self
  Standing {
    witnesses: @witnesses.filter(witness => witness.is_alarm() or witness.saw_it_work_after(alarm)),
  }
}

// It takes enough trust from the last 24 hours, and 60% of the weight.
fn Standing.confirms_working(self, now: Moment) -> Bool {
  claim if result {
    @witnesses.any(witness => shows_working(witness.report, now))
  }

  confirmations = @witnesses.filter(witness => {
    witness.saw_it_work_after(now - recent) and not witness.report.is_postdated(now)
  })

  are_credible(confirmations) and @weigh().favor_working()
}

// ## Broken

// It takes 60% of the weight, and enough trust with no repair after it. Those who saw an outage
// that has been repaired lend no trust to a later report of another.
fn Standing.shows_outage(self) -> Bool {
  claim if result {
    any alarm in @witnesses {
      alarm.is_alarm() and not @has_repair_after(alarm.report.seen)
    }
  }

  if not @weigh().favor_broken() { return false }
  since = credible_since(@witnesses.filter(witness => witness.is_alarm())) else return false
  not @has_repair_after(since)
}

// An outage has ended once credible witnesses have seen it work later, whatever the weights.
fn Standing.has_repair_after(self, alarm: Moment) -> Bool {
  are_credible(@witnesses.filter(witness => witness.saw_it_work_after(alarm)))
}

// Forgetting a report mustn't start an outage. So "broken" must also have had the weight before
// each report expired, whether that one is still saved, or has gone and left the others as
// leftovers.
fn Testimony.owes_lead_to_forgetting(self, now: Moment) -> Bool {
  if @is_leftover { return true }
  var expired = @witnesses.filter(witness => witness.report.has_expired(now))
  if expired.is_empty() { return false }

  // They're put back from the newest to the oldest. Reports of the same moment expire together, so
  // the alarms among those go first.
  expired.sort_by(witness => (witness.report.seen, witness.is_alarm()))
  expired.reverse()

  // Who is weighed depends on the last credible alarm, so the time when that still stood is weighed
  // apart from the time since.
  standing = @standing(now)
  alarm = expired.find_where(witness => witness.is_credible_alarm())
    else return standing.loses_lead_with(expired)
  with_alarm = Standing { witnesses: standing.witnesses + expired[..=alarm] }
  standing.loses_lead_with(expired[..alarm]) or with_alarm.loses_lead_with(expired[alarm + 1..])
}

// Whether "broken" is ever short of its 60%, as the older witnesses are added one at a time. None
// of those may be the last credible alarm.
fn Standing.loses_lead_with(self, older: [Witness]) -> Bool {
  var scales = @weigh()
  for witness in @weighed_among(older) {
    if not scales.favor_broken() { return true }
    scales.add(witness)
  }

  not scales.favor_broken()
}

// ## Weight

// Ages are measured from the newest report that's weighed. All reports fade at the same rate, so
// that gives the same proportions as measuring from now, and rounding can't make a verdict flicker
// as time passes.
data Scales { newest: Moment, for_working: Int = 0, for_broken: Int = 0 }

fn Standing.weigh(self) -> Scales {
  weighed = @weighed_among(@witnesses)
  newest = weighed.max_by(witness => witness.report.seen) else panic("a witness is always weighed")
  var scales = Scales { newest: newest.report.seen }
  for witness in weighed { scales.add(witness) }
  scales
}

// While a credible alarm has no repair after it, senders whom we don't believe weigh nothing
// against it.
fn Standing.weighed_among(self, witnesses: [Witness]) -> List<Witness> {
  is_unanswered = @last_credible_alarm() is some(alarm) and not @has_repair_after(alarm)
  if not is_unanswered { return copy witnesses }
  witnesses.filter(witness => witness.is_alarm() or witness.is_credible())
}

fn Scales.add(edit self, witness: Witness) {
  weight = witness.trust * freshness(@newest - witness.report.seen)
  if witness.is_alarm() { @for_broken += weight } else { @for_working += weight }
}

fn Scales.favor_working(self) -> Bool { outweighs(@for_working, @for_broken) }

fn Scales.favor_broken(self) -> Bool { outweighs(@for_broken, @for_working) }

// Whether the first has at least 60% of the two.
fn outweighs(weight: Int, other: Int) -> Bool { 2 * weight >= 3 * other }

fn freshness(age: Duration) -> Int {
  minutes = age / 1m
  half_lives = minutes / half_life_minutes
  if half_lives > 24 { return 0 }  // Nothing is left of 2^24.
  Int(decay[minutes % half_life_minutes]) >> half_lives
}

// ## Alarms and trust

fn Witness.is_alarm(self) -> Bool { @report.condition is :broken }

fn Witness.is_credible(self) -> Bool { @trust >= credible_trust }

fn Witness.is_credible_alarm(self) -> Bool { @is_alarm() and @is_credible() }

fn Witness.saw_it_work_after(self, moment: Moment) -> Bool {
  @report.condition is :working and @report.seen > moment
}

// The date of the last credible alarm.
fn Standing.last_credible_alarm(self) -> Moment? {
  claim every witness in @witnesses {
    if witness.is_credible_alarm() { result is some(last) and witness.report.seen <= last }
  }

  claim if result is some(last) {
    @witnesses.any(witness => witness.is_credible_alarm() and witness.report.seen == last)
  }

  var last: Moment? = none
  for witness in @witnesses {
    seen = witness.report.seen
    if witness.is_credible_alarm() { last = max(seen, last else seen) }
  }

  last
}

// The latest time since which these witnesses' trust adds up to enough.
fn credible_since(witnesses: [Witness]) -> Moment? {
  claim if result is some(since) { witnesses.any(witness => witness.report.seen == since) }

  var trust = 0
  for witness in reverse witnesses.sorted_by(each => each.report.seen) {
    trust += witness.trust
    if trust >= credible_trust { return witness.report.seen }
  }

  none
}

// Whether their trust adds up to enough.
pub fn are_credible(witnesses: [Witness]) -> Bool {
  witnesses.sum(witness => Int(witness.trust)) >= credible_trust
}

// ## Terms for the claims

// These state the times again, so that a slip in the constants can't pass the claims.
pub spec fn shows_working(report: Report, when: Moment) -> Bool {
  report.condition is :working and -5m <= when - report.seen < 24h
}

pub spec fn shows_broken(report: Report, now: Moment) -> Bool {
  report.condition is :broken and -72h < now - report.seen < 72h
}

pub spec fn shows_broken_by(report: Report, now: Moment) -> Bool {
  report.condition is :broken and -5m <= now - report.seen < 72h
}

spec fn confirms(report: Report, witnesses: [Witness], now: Moment) -> Bool {
  shows_working(report, now) and every alarm in witnesses {
    if shows_broken(alarm.report, now) and alarm.trust >= 40 { alarm.report.seen < report.seen }
  }
}

spec fn is_superseded(witness: Witness, witnesses: [Witness]) -> Bool {
  report = witness.report
  report.condition is :working and any alarm in witnesses {
    alarm.report.condition is :broken and alarm.trust >= 40 and report.seen <= alarm.report.seen
  }
}

// Whether there's a report of broken, and those who saw it work later have under 40 trust in all.
pub spec fn is_unrepaired(witnesses: [Witness], now: Moment) -> Bool {
  any alarm in witnesses {
    shows_broken(alarm.report, now) and trust_in_repair(witnesses, alarm.report.seen, now) < 40
  }
}

spec fn trust_in_repair(witnesses: [Witness], since: Moment, now: Moment) -> Int {
  witnesses.sum(witness => {
    Report { condition, seen } = witness.report
    if condition is :working and since < seen and seen - now < 72h { witness.trust } else { 0 }
  })
}

// ## Lemmas

// No report of working from before the last credible alarm helps to make an obstacle working.
pub proof fn earlier_reports_confirm_nothing(testimony: Testimony, now: Moment) {
  spec witnesses = testimony.witnesses
  spec standing = witnesses.filter(witness => witness.report.stands(now))
  spec rest = witnesses.filter(witness => not is_superseded(witness, standing))
  claim if verdict(testimony, now) returns with_them
      and verdict(Testimony { ..testimony, witnesses: rest }, now) returns without_them {
    (with_them is :working) == (without_them is :working)
  }

  // With them or without, the same witnesses are left to confirm it.
  spec left = rest.filter(witness => witness.report.stands(now))
  filters_commute(witnesses, it => it.report.stands(now), it => not is_superseded(it, standing))
  prove Standing { witnesses: left }.without_superseded().witnesses == left by {
    filter_all(left, it => not is_superseded(it, left))
  }
}

proof fn filters_commute(all: [Witness], first: fn(Witness) -> Bool, second: fn(Witness) -> Bool) {
  claim all.filter(first).filter(second) == all.filter(second).filter(first)

  if all.size > 0 { filters_commute(all[..all.size - 1], first, second) }
}
