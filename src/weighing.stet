// Weighs the conflicting reports on one obstacle, and reaches a verdict.
import ./evidence { Condition, Report }
import ./records { Trust, credible_trust }

// A report that something works confirms it for this long.
const recent = 24h

const half_life_minutes = 180

// What's left of a weight of 2^24 after each minute of one half-life.
const decay: List<u32> = List.filled_by(half_life_minutes, minutes => {
  left = F64(1 << 24) * 0.5.pow(F64(minutes) / F64(half_life_minutes))
  u32(left.to_int() else panic("it's between 2^23 and 2^24"))
})

pub type Verdict = working | broken | disputed | unknown

// One sender's latest report, and how far that sender is trusted.
pub data Witness { report: Report, trust: Trust }

// Every witness that's saved for one obstacle, including any whose report no longer counts.
// Leftover testimony has outlasted the reports that disputed it, which doesn't make it true.
pub data Testimony { witnesses: List<Witness>, is_leftover: Bool = false }

pub fn verdict(testimony: Testimony, now: Moment) -> Verdict {
  spec witnesses = testimony.witnesses

  // Nothing is called working unless someone saw it work in the last 24 hours.
  claim if result is :working { witnesses.any(witness => shows_working(witness.report, now)) }

  // One of those saw it later than every report of broken from a sender with trust of 40 or more.
  claim if result is :working {
    witnesses.any(witness => confirms(witness.report, witnesses, now))
  }

  // Nothing is called broken unless someone reported that within 72 hours.
  claim if result is :broken { witnesses.any(witness => shows_broken(witness.report, now)) }

  // Nor if credible witnesses have seen it work since it was last reported broken.
  claim if result is :broken { is_unrepaired(witnesses, now) }

  standing = testimony.witnesses.filter(witness => witness.report.stands(now))
  if standing.is_empty() { return :unknown }
  if is_confirmed(without_superseded(standing), now) { return :working }
  is_outage = weigh(standing).favor_broken() and is_credibly_broken(testimony.witnesses, now)
  if is_outage and not owes_lead_to_forgetting(testimony, now) { return :broken }

  is_unanimous = standing.all(witness => witness.report.condition == standing[0].report.condition)
  if is_unanimous { :unknown } else { :disputed }
}

// The verdict to go by at `when`, which is now or later. It's the one that holds now, except that a
// confirmation has to last until then.
pub fn verdict_to_plan(testimony: Testimony, now: Moment, when: Moment) -> Verdict {
  // Nothing is called working on evidence that will be 24 hours old by then.
  claim if result is :working {
    testimony.witnesses.any(witness => shows_working(witness.report, when))
  }

  claim match verdict(testimony, now) {
    :working => result == if verdict(testimony, when) is :working { :working } else { :unknown }
    other => result == other
  }

  found = verdict(testimony, now)
  has_lapsed = found is :working and when != now and verdict(testimony, when) is not :working
  if has_lapsed { :unknown } else { found }
}

// Readers are warned by a report of "broken" that's dated after now, but no time is lost to it.
pub fn verdict_to_charge(testimony: Testimony, now: Moment) -> Verdict {
  claim if result is :broken {
    testimony.witnesses.any(witness => shows_broken_by(witness.report, now))
      and is_unrepaired(testimony.witnesses, now)
  }

  found = verdict(testimony, now)
  if found is not :broken { return found }
  is_reported = testimony.witnesses.any(witness => {
    report = witness.report
    report.condition is :broken and report.stands(now) and not report.is_postdated(now)
  })

  if is_reported { :broken } else { :unknown }
}

// No report of working from before the last credible alarm helps to make an obstacle working.
pub proof fn earlier_reports_confirm_nothing(testimony: Testimony, now: Moment) {
  spec witnesses = testimony.witnesses
  spec standing = witnesses.filter(witness => witness.report.stands(now))
  spec rest = witnesses.filter(witness => not is_superseded(witness, standing))
  claim if verdict(testimony, now) returns with_them
      and verdict(Testimony { ..testimony, witnesses: rest }, now) returns without_them {
    (with_them is :working) == (without_them is :working)
  }

  // With them or without, the same witnesses are left to confirm it.
  spec left = rest.filter(witness => witness.report.stands(now))
  filters_commute(witnesses, it => it.report.stands(now), it => not is_superseded(it, standing))
  prove without_superseded(left) == left by { filter_all(left, it => not is_superseded(it, left)) }
}

proof fn filters_commute(all: [Witness], first: fn(Witness) -> Bool, second: fn(Witness) -> Bool) {
  claim all.filter(first).filter(second) == all.filter(second).filter(first)

  if all.size > 0 { filters_commute(all[..all.size - 1], first, second) }
}

// These state the times again, so that a slip in the constants can't pass the claims.
pub spec fn shows_working(report: Report, now: Moment) -> Bool {
  report.condition is :working and -5m <= now - report.seen < 24h
}

pub spec fn shows_broken(report: Report, now: Moment) -> Bool {
  report.condition is :broken and -72h < now - report.seen < 72h
}

pub spec fn shows_broken_by(report: Report, now: Moment) -> Bool {
  report.condition is :broken and -5m <= now - report.seen < 72h
}

spec fn confirms(report: Report, witnesses: [Witness], now: Moment) -> Bool {
  shows_working(report, now) and every alarm in witnesses {
    if shows_broken(alarm.report, now) and alarm.trust >= 40 { alarm.report.seen < report.seen }
  }
}

spec fn is_superseded(witness: Witness, witnesses: [Witness]) -> Bool {
  report = witness.report
  report.condition is :working and any alarm in witnesses {
    alarm.report.condition is :broken and alarm.trust >= 40 and report.seen <= alarm.report.seen
  }
}

// Whether there's a report of broken, and those who saw it work later have under 40 trust in all.
pub spec fn is_unrepaired(witnesses: [Witness], now: Moment) -> Bool {
  any alarm in witnesses {
    shows_broken(alarm.report, now) and trust_in_repair(witnesses, alarm.report.seen, now) < 40
  }
}

spec fn trust_in_repair(witnesses: [Witness], since: Moment, now: Moment) -> Int {
  witnesses.sum(witness => {
    Report { condition, seen } = witness.report
    if condition is :working and since < seen and seen - now < 72h { witness.trust } else { 0 }
  })
}

// Ages are measured from the newest report that's weighed. All reports fade at the same rate, so
// that gives the same proportions as measuring from now, and rounding can't make a verdict flicker
// as time passes.
data Scales { newest: Moment, is_alarm_open: Bool, for_working: Int = 0, for_broken: Int = 0 }

fn weigh(witnesses: [Witness]) -> Scales {
  is_alarm_open = has_open_alarm(witnesses)
  weighed = witnesses.filter(witness => is_weighed(witness, is_alarm_open))
  newest = weighed.max_by(witness => witness.report.seen) else panic("a witness is always weighed")
  var scales = Scales { newest: newest.report.seen, is_alarm_open }
  for witness in weighed { scales.add(witness) }
  scales
}

// Whether there's a credible alarm with no repair after it.
fn has_open_alarm(witnesses: [Witness]) -> Bool {
  alarm = last_alarm(witnesses) else return false
  repairs = witnesses.filter(witness => {
    witness.report.condition is :working and witness.report.seen > alarm
  })

  not are_credible(repairs)
}

// Senders whom we don't believe weigh nothing against such an alarm, until they add up to a repair.
fn is_weighed(witness: Witness, is_alarm_open: Bool) -> Bool {
  not is_alarm_open or witness.report.condition is :broken or witness.trust >= credible_trust
}

fn Scales.add(edit self, witness: Witness) {
  if not is_weighed(witness, @is_alarm_open) { return }
  weight = witness.trust * freshness(@newest - witness.report.seen)
  if witness.report.condition is :working { @for_working += weight } else { @for_broken += weight }
}

fn Scales.favor_working(self) -> Bool { outweighs(@for_working, @for_broken) }

fn Scales.favor_broken(self) -> Bool { outweighs(@for_broken, @for_working) }

fn outweighs(weight: Int, other: Int) -> Bool { 2 * weight >= 3 * other }

// Forgetting a report mustn't start an outage. So "broken" must also have had the weight before
// each report expired, whether that one is still saved, or has gone and left the others as
// leftovers.
fn owes_lead_to_forgetting(testimony: Testimony, now: Moment) -> Bool {
  Testimony { witnesses, is_leftover } = testimony
  if is_leftover { return true }
  var expired = witnesses.filter(witness => witness.report.has_expired(now))
  if expired.is_empty() { return false }

  var remembered = witnesses.filter(witness => witness.report.stands(now))
  var scales = weigh(remembered)

  // Reports of the same moment expire together, so those of "broken" are put back first.
  expired.sort_by(witness => (witness.report.seen, witness.report.condition is :broken))
  for witness in reverse expired {
    // Only the last credible alarm can change who is weighed.
    is_last_alarm = is_alarm(witness) and not remembered.any(is_alarm)
    remembered.push(witness)
    if is_last_alarm { scales = weigh(remembered) } else { scales.add(witness) }
    if not scales.favor_broken() { return true }
  }

  false
}

fn freshness(age: Duration) -> Int {
  minutes = age / 1m
  half_lives = minutes / half_life_minutes
  if half_lives > 24 { return 0 }  // Nothing is left of 2^24.
  Int(decay[minutes % half_life_minutes]) >> half_lives
}

// However many people saw an elevator work, it may have failed since. A wasted trip costs more than
// a needless doubt, so only those who saw it after the last credible alarm can confirm it.
fn without_superseded(witnesses: [Witness]) -> List<Witness> {
  claim result == witnesses.filter(witness => not is_superseded(witness, witnesses))

  alarm = last_alarm(witnesses) else return copy witnesses
  witnesses.filter(witness => witness.report.condition is :broken or witness.report.seen > alarm)
}

fn is_confirmed(witnesses: [Witness], now: Moment) -> Bool {
  claim if result { witnesses.any(witness => shows_working(witness.report, now)) }

  confirmations = witnesses.filter(witness => {
    report = witness.report
    report.condition is :working and now - report.seen < recent and not report.is_postdated(now)
  })

  are_credible(confirmations) and weigh(witnesses).favor_working()
}

// The date of the last credible alarm.
fn last_alarm(witnesses: [Witness]) -> Moment? {
  witnesses.filter(is_alarm).max_by(witness => witness.report.seen)?.report.seen
}

fn is_alarm(witness: Witness) -> Bool {
  witness.report.condition is :broken and witness.trust >= credible_trust
}

// An outage has ended once credible witnesses have seen it work later, whatever the weights. Those
// who saw that outage lend no credit to a later report of another.
fn is_credibly_broken(witnesses: [Witness], now: Moment) -> Bool {
  claim if result { is_unrepaired(witnesses, now) }

  alarms =
    witnesses.filter(witness => witness.report.condition is :broken and witness.report.stands(now))
  since = credible_since(alarms) else return false
  repairs = witnesses.filter(witness => {
    report = witness.report
    report.condition is :working and report.stands(now) and report.seen > since
  })

  not are_credible(repairs)
}

// The latest time since which these witnesses' trust adds up to enough.
fn credible_since(witnesses: [Witness]) -> Moment? {
  claim if result is some(since) { witnesses.any(witness => witness.report.seen == since) }

  var trust = 0
  for witness in reverse witnesses.sorted_by(each => each.report.seen) {
    trust += witness.trust
    if trust >= credible_trust { return witness.report.seen }
  }

  none
}

pub fn are_credible(witnesses: [Witness]) -> Bool {
  witnesses.sum(witness => Int(witness.trust)) >= credible_trust
}
