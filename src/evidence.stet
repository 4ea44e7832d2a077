// What people have reported about one elevator or ramp.
import server/store
import ./records { Mark }
import ./senders { Sender }

// A report is forgotten at this age.
pub const lifetime = 72h

// How far the gateway's clock may run ahead of ours.
pub const clock_tolerance = 5m

// A quota for one obstacle. Beyond it, the oldest report makes way.
pub const max_witnesses = 100

// A report is judged by those that were made within this time of it.
const judging_window = 1h

const year_10000 = Moment.from_seconds(253_402_300_800)

pub type Condition = working | broken

// `seen` is when the sender saw the obstacle, which may be well before the report arrived.
pub data Report { condition: Condition, seen: Moment }

// A report as the gateway forwards it, which may not say when it was sent.
pub data Message { condition: Condition, sent: Moment? }

// A report is only far in the future if our clock has been set back since it arrived.
pub fn Report.stands(self, now: Moment) -> Bool { (now - @seen).abs() < lifetime }

pub fn Report.has_expired(self, now: Moment) -> Bool { now - @seen >= lifetime }

pub fn Report.is_postdated(self, now: Moment) -> Bool { @seen - now > clock_tolerance }

// Whether this takes the place of the same sender's other report. A tie goes to "broken", so that
// the order of delivery never matters.
fn Report.replaces(self, other: Report, now: Moment) -> Bool {
  if other.is_postdated(now) or @seen > other.seen { return true }
  @seen == other.seen and @condition is :broken and other.condition is :working
}

// Whether another sender's report counts when this one is judged. What worked before an alarm may
// have failed since, so that says nothing against it.
fn Report.is_judged_by(self, other: Report) -> Bool {
  is_against_alarm = @condition is :broken and other.condition is :working
  earliest = if is_against_alarm { 0s } else { -judging_window }
  earliest <= other.seen - @seen <= judging_window
}

type MarkedUntil = Map<(Sender, Mark), Moment>
type Repeated = Map<Sender, List<Moment>>

pub type Evidence {
  // Each sender has one place here, which holds their latest report.
  pub readonly reports: Map<Sender, Report> = Map(),

  // When each new report may be judged. Repeating it meanwhile doesn't put that off.
  judgments_due: Map<Sender, Moment> = Map(),

  // The reports that a sender has replaced while waiting to be judged, so that none escapes.
  replaced: Map<Sender, List<Report>> = Map(),

  // The earlier times at which each sender said what they say now, by which others are judged.
  repeated: Repeated = Map(),

  // The time of the newest report that has earned each sender each kind of mark. Another such mark
  // takes a newer one. This outlasts the sender's own report, which could be pushed out and resent.
  marked_until: MarkedUntil = Map(),

  // Whether these reports only show an outage because others that disputed it have been forgotten.
  pub is_leftover: Bool = false,
}

pub Evidence is store.Row

pub fn Evidence.new() -> Evidence { Evidence {} }

// A message with no time is the latest word, though what came before it may be dated a little ahead
// of our clock. So it's dated after everyone's reports.
pub fn Evidence.date(self, message: Message, now: Moment) -> Report {
  require now < year_10000  // A Moment can't grow for ever.
  claim result.condition == message.condition
  claim if message.sent is some(sent) {
    result.seen == sent
  } else {
    now <= result.seen <= now + 5m + 1us and every _, report in @reports {
      if report.seen <= now + 5m { report.seen < result.seen }
    }
  }

  Message { condition, sent } = message
  if sent is some(seen) { return Report { condition, seen } }
  var seen = now
  for _, report in @reports {
    if not report.is_postdated(now) { seen = max(seen, report.seen + 1us) }
  }

  Report { condition, seen }
}

pub fn Evidence.hear(edit self, sender: Sender, report: Report, now: Moment) {
  // Whatever a sender says, and however often, it adds to nobody else's report.
  claim every other, kept in @reports { other == sender or (old @reports).get(other) == kept }

  // A sender who is already a witness doesn't become a second one, or push anyone out, except that
  // an alarm forgets reports of working that are dated over five minutes ahead.
  claim if (old @reports).has(sender) {
    @reports.has(sender) and every other, before in old @reports {
      @reports.has(other) or gives_way(before, report, now)
    }
  }

  // Once an alarm is saved, none of those is left.
  claim if @reports.get(sender) == report and (old @reports).get(sender) != report {
    every _, kept in @reports { not gives_way(kept, report, now) }
  }

  // A sender's newer report is always kept, and so is their first while there's room.
  claim if (old @reports).get(sender) is some(last) {
    report.seen <= last.seen or @reports.get(sender) == report
  } else {
    (old @reports).size >= max_witnesses or @reports.get(sender) == report
  }

  // So is any that follows one from a clock that ran fast.
  claim if (old @reports).get(sender) is some(last) and last.seen > now + 5m {
    @reports.get(sender) == report
  }

  // No repeat puts off a judgment, or takes an earlier report out of it.
  claim every waiting, due in old @judgments_due {
    not (old @reports).has(sender)
      or @judgments_due.get(waiting) == due
      or (waiting != sender
        and (old @reports).get(waiting) is some(before)
        and gives_way(before, report, now))
  }

  claim every said: Report {
    if (old self).awaits_judgment(sender, said) { @awaits_judgment(sender, said) }
  }

  // Nor does it take the sender out of anyone else's judgment.
  claim if (old @reports).get(sender) is some(last)
      and last.condition == report.condition
      and last.seen <= now + 5m {
    every judged: Report {
      if looked_near(old @repeated, sender, last, judged) {
        @reports.get(sender) is some(latest) and looked_near(@repeated, sender, latest, judged)
      }
    }
  }

  // The only time that's added to anyone's is that of the sender's last report.
  claim every witness, times in @repeated {
    every time in times {
      ((old @repeated).get(witness) is some(before) and before.has(time))
        or (witness == sender and (old @reports).get(sender)?.seen == time)
    }
  }

  // No repeat lets anyone's report earn a mark again.
  claim identical(@marked_until, old @marked_until)

  earlier = @reports.get(sender)
  if earlier is some(other) and not report.replaces(other, now) { return }
  @reports[sender] = report
  if earlier is some(other) and other.condition == report.condition and other.seen < report.seen {
    keep_time(edit @repeated.get_or_insert(sender, []), other, report.seen)
  } else {
    @repeated.swap_remove(sender)
  }

  if not @judgments_due.has(sender) {
    @judgments_due[sender] = now + judging_window
  } else if earlier is some(other) {
    keep_for_judgment(edit @replaced.get_or_insert(sender, []), other)
  }

  if report.condition is :broken { @forget_postdated_working(now) }
  if earlier is none and @reports.size > max_witnesses { @forget_oldest() }
}

// One report stands for all that say the same in its minute, so a flood takes little room.
fn keep_for_judgment(edit replaced: List<Report>, report: Report) {
  claim replaced.any(kept => stands_for(kept, report))
  claim every kept in old replaced { replaced.has(kept) }

  is_covered = replaced.any(kept => {
    kept.condition == report.condition and kept.seen.round_down(1m) == report.seen.round_down(1m)
  })

  if not is_covered { replaced.push(report) }
}

// A time isn't needed if every report that it would judge is also judged by the one before or the
// one after. A report of working judges the alarms of just one hour, so more of those are needed.
fn keep_time(edit times: List<Moment>, said: Report, next: Moment) {
  require said.seen < next
  claim times == old times or times == (old times) + [said.seen]
  claim every judged: Report {
    if any_has_say(said.condition, old times, judged)
        or has_say(said.condition, said.seen, judged) {
      any_has_say(said.condition, times, judged) or has_say(said.condition, next, judged)
    }
  }

  widest_gap = if said.condition is :working { judging_window } else { judging_window * 2 }
  is_covered = times.last() is some(last) and last <= said.seen and next - last <= widest_gap
  if not is_covered { times.push(said.seen) }
}

// A report that a fast clock dated would overrule an alarm that was really raised after it.
fn Evidence.forget_postdated_working(edit self, now: Moment) {
  claim @reports.size <= (old @reports).size and identical(@marked_until, old @marked_until)
  claim every witness: Sender {
    if (old @reports).get(witness) is some(report) and is_postdated_working(report, now) {
      not @reports.has(witness) and not @repeated.has(witness)
    } else {
      @keeps_all_of(witness, old self)
    }
  }

  postdated = @reports.filter_map((witness, report) => {
    if report.condition is :working and report.is_postdated(now) { some(witness) } else { none }
  })

  for at, witness in postdated {
    invariant @reports.size <= (old @reports).size and identical(@marked_until, old @marked_until)
    invariant every other: Sender {
      if postdated[..at].has(other) {
        not @reports.has(other) and not @repeated.has(other)
      } else {
        @keeps_all_of(other, old self)
      }
    }

    @forget(witness)
  }
}

fn Evidence.forget_oldest(edit self) {
  entries = @reports.entry_list()
  if entries.min_by(entry => entry.value.seen) is some(oldest) { @forget(oldest.key) }
}

fn Evidence.forget(edit self, witness: Sender) {
  @reports.swap_remove(witness)
  @judgments_due.swap_remove(witness)
  @replaced.swap_remove(witness)
  @repeated.swap_remove(witness)
}

pub fn Evidence.forget_expired(edit self, now: Moment) {
  // Only a report that's 72 hours from now is forgotten, and none is made up.
  claim every sender, report in old @reports {
    @reports.get(sender) == if -72h < now - report.seen < 72h { some(report) } else { none }
  }

  claim every sender, _ in @reports { (old @reports).has(sender) }

  // A report that has earned a mark stays spent for as long as it could count.
  claim every key, seen in old @marked_until {
    if -72h < now - seen < 72h { @marked_until.get(key) == seen }
  }

  @reports.retain((_, report) => report.stands(now))
  @judgments_due.retain((sender, _) => @reports.has(sender))
  @replaced.retain((sender, _) => @reports.has(sender))
  @repeated.retain((sender, _) => @reports.has(sender))
  for _, edit times in @repeated { times.retain(seen => (now - seen).abs() < lifetime) }
  @marked_until.retain((_, seen) => (now - seen).abs() < lifetime)
}

// Gives at most one mark to each sender who is due, by what the other credible senders have said.
pub fn Evidence.judge(edit self, credible: Set<Sender>, now: Moment) -> Map<Sender, Mark> {
  // Each mark spends a report of someone else's, which has never earned the sender that mark
  // before.
  claim every sender, mark in result {
    spends_a_report(@reports, @repeated, old @marked_until, @marked_until, sender, mark)
  }

  claim keeps_spent(old @marked_until, @marked_until) and identical(@reports, old @reports)
  claim identical(@repeated, old @repeated)

  // A sender who is due and was outvoted is contradicted, unless they already were on this
  // obstacle.
  claim every sender, due in old @judgments_due {
    if due <= now and was_outvoted(@reports, @repeated, old @replaced, sender, credible) {
      result.get(sender) == :contradicted or (old @marked_until).has((sender, :contradicted))
    }
  }

  // Nobody else is.
  claim every sender, mark in result {
    mark is :upheld or was_outvoted(@reports, @repeated, old @replaced, sender, credible)
  }

  var marks = Map<Sender, Mark>()
  for sender, due in @judgments_due {
    invariant keeps_spent(old @marked_until, @marked_until)
    invariant every marked, mark in marks {
      spends_a_report(@reports, @repeated, old @marked_until, @marked_until, marked, mark)
    }

    invariant every waiting, _ in @judgments_due {
      if _rest.has(waiting) {
        @marked_until.get((waiting, :contradicted))
          == (old @marked_until).get((waiting, :contradicted))
      }
    }

    invariant every judged, when in @judgments_due {
      if not _rest.has(judged)
          and when <= now
          and was_outvoted(@reports, @repeated, @replaced, judged, credible) {
        marks.get(judged) == :contradicted or (old @marked_until).has((judged, :contradicted))
      }
    }

    if due > now { continue }
    Finding { mark, newest } = @finding_for(sender, credible) else continue
    if @marked_until.get((sender, mark)) is some(used) and newest <= used { continue }
    spec before = @marked_until
    @marked_until[(sender, mark)] = newest
    prove keeps_spent(before, @marked_until)
    prove is_anothers_time(@reports, @repeated, sender, newest)
    prove spends_a_report(@reports, @repeated, old @marked_until, @marked_until, sender, mark)
    prove every marked, given in marks {
      spends_a_report(@reports, @repeated, old @marked_until, @marked_until, marked, given)
    } by {
      stays_spent(@reports, @repeated, old @marked_until, before, @marked_until, marked, given)
    }

    marks[sender] = mark
  }

  @judgments_due.retain((_, due) => due > now)
  @replaced.retain((sender, _) => @judgments_due.has(sender))
  marks
}

// A sender answers for each time that they said what they say now, but may correct themselves.
fn Evidence.finding_for(self, sender: Sender, credible: Set<Sender>) -> Finding? {
  claim if result is some(found) { is_anothers_time(@reports, @repeated, sender, found.newest) }

  claim if was_outvoted(@reports, @repeated, @replaced, sender, credible) {
    result?.mark == :contradicted
  }

  latest = @reports[sender]
  replaced = @replaced.get(sender) else return @compare(latest, sender, credible)
  said = replaced.filter(report => report.condition == latest.condition) + [latest]
  @worst_finding(said, sender, credible)
}

// A mark, and the time of the newest report on the side that calls for it.
data Finding { mark: Mark, newest: Moment }

fn Evidence.worst_finding(self, said: [Report], sender: Sender, credible: Set<Sender>) -> Finding? {
  claim if result is some(found) { is_anothers_time(@reports, @repeated, sender, found.newest) }

  // If any of the reports is outvoted, the others don't save the sender.
  claim if said.any(report => is_outvoted_among(@reports, @repeated, report, sender, credible)) {
    result?.mark == :contradicted
  }

  findings = said.filter_map(report => @compare(report, sender, credible))
  findings.max_by(finding => (finding.mark is :contradicted, finding.newest))
}

fn Evidence.compare(self, report: Report, sender: Sender, credible: Set<Sender>) -> Finding? {
  claim if result is some(found) { is_anothers_time(@reports, @repeated, sender, found.newest) }
  claim (result?.mark == :contradicted)
    == is_outvoted_among(@reports, @repeated, report, sender, credible)

  others = @reports.filter_map((witness, latest) => {
    if witness != sender and credible.has(witness) {
      some(report_near(@repeated, witness, latest, report))
    } else {
      none
    }
  })

  finding_on(report, others)
}

// The one report that speaks for a witness when another sender's is judged.
fn report_near(repeated: Repeated, witness: Sender, latest: Report, judged: Report) -> Report {
  claim result.condition == latest.condition and said_at(repeated, witness, latest, result.seen)
  claim has_say(result.condition, result.seen, judged)
    == looked_near(repeated, witness, latest, judged)

  if judged.is_judged_by(latest) { return latest }
  times = repeated.get(witness) else return latest
  time = times.last_where(seen => judged.is_judged_by(Report { ..latest, seen })) else return latest
  Report { condition: latest.condition, seen: time }
}

fn finding_on(report: Report, others: [Report]) -> Finding? {
  claim if result is some(found) { others.any(other => other.seen == found.newest) }
  claim (result?.mark == :contradicted) == is_outvoted(report, others)

  // An alarm is never contradicted by what people saw before it.
  claim if report.condition is :broken and result?.mark == :contradicted {
    others.count(other => other.condition is :working and other.seen >= report.seen) >= 2
  }

  near = others.filter(other => report.is_judged_by(other))
  prove near == others.filter(other => has_say(other.condition, other.seen, report))
  agreeing = near.filter(other => other.condition == report.condition)
  disagreeing = near.filter(other => other.condition != report.condition)
  mark = try records.mark_for(agreeing.size, disagreeing.size)
  side = if mark is :upheld { agreeing } else { disagreeing }
  newest = side.max_by(other => other.seen) else panic("a mark takes a witness")
  Finding { mark, newest: newest.seen }
}

// ## Terms for the claims

// Whether a saved report is one that's forgotten when `heard` is saved.
spec fn gives_way(saved: Report, heard: Report, now: Moment) -> Bool {
  heard.condition is :broken and is_postdated_working(saved, now)
}

spec fn is_postdated_working(report: Report, now: Moment) -> Bool {
  report.condition is :working and report.seen > now + 5m
}

spec fn Evidence.keeps_all_of(self, witness: Sender, before: Evidence) -> Bool {
  @reports.get(witness) == before.reports.get(witness)
    and @judgments_due.get(witness) == before.judgments_due.get(witness)
    and @replaced.get(witness) == before.replaced.get(witness)
    and @repeated.get(witness) == before.repeated.get(witness)
}

spec fn stands_for(kept: Report, said: Report) -> Bool {
  kept.condition == said.condition and kept.seen.round_down(1m) == said.seen.round_down(1m)
}

spec fn Evidence.awaits_judgment(self, sender: Sender, said: Report) -> Bool {
  @judgments_due.has(sender)
    and @reports.get(sender) is some(latest)
    and (stands_for(latest, said)
      or (@replaced.get(sender) is some(replaced) and replaced.any(kept => stands_for(kept, said))))
}

// Whether a witness who reported `condition` at that time counts when `report` is judged.
spec fn has_say(condition: Condition, time: Moment, report: Report) -> Bool {
  if report.condition is :broken and condition is :working {
    0s <= time - report.seen <= 1h
  } else {
    -1h <= time - report.seen <= 1h
  }
}

spec fn any_has_say(condition: Condition, times: [Moment], report: Report) -> Bool {
  times.any(time => has_say(condition, time, report))
}

spec fn said_at(repeated: Repeated, witness: Sender, latest: Report, seen: Moment) -> Bool {
  latest.seen == seen or (repeated.get(witness) is some(times) and times.has(seen))
}

spec fn looked_near(repeated: Repeated, witness: Sender, latest: Report, judged: Report) -> Bool {
  has_say(latest.condition, latest.seen, judged)
    or (repeated.get(witness) is some(times) and any_has_say(latest.condition, times, judged))
}

// Of those who have a say, the ones who disagree lead by two or more.
spec fn is_outvoted(report: Report, others: [Report]) -> Bool {
  near = others.filter(other => has_say(other.condition, other.seen, report))
  near.count(other => other.condition != report.condition)
    >= near.count(other => other.condition == report.condition) + 2
}

spec fn is_outvoted_among(
  reports: Map<Sender, Report>,
  repeated: Repeated,
  report: Report,
  sender: Sender,
  credible: Set<Sender>,
) -> Bool {
  opaque
  others = reports.filter_map((witness, latest) => {
    if witness != sender and credible.has(witness) {
      some(report_near(repeated, witness, latest, report))
    } else {
      none
    }
  })

  is_outvoted(report, others)
}

// Whether the sender still says something that was outvoted at any of the times that they said it.
spec fn was_outvoted(
  reports: Map<Sender, Report>,
  repeated: Repeated,
  replaced: Map<Sender, List<Report>>,
  sender: Sender,
  credible: Set<Sender>,
) -> Bool {
  opaque
  latest = reports.get(sender) else return false
  if is_outvoted_among(reports, repeated, latest, sender, credible) { return true }
  earlier = replaced.get(sender) else return false
  earlier.any(said => {
    said.condition == latest.condition
      and is_outvoted_among(reports, repeated, said, sender, credible)
  })
}

// Whether a report from that time can no longer earn the sender this mark.
spec fn is_spent(marked_until: MarkedUntil, sender: Sender, mark: Mark, seen: Moment) -> Bool {
  marked_until.get((sender, mark)) is some(until) and seen <= until
}

// Whether someone other than the sender made a report at that time.
spec fn is_anothers_time(
  reports: Map<Sender, Report>,
  repeated: Repeated,
  sender: Sender,
  seen: Moment,
) -> Bool {
  any witness, report in reports {
    witness != sender and said_at(repeated, witness, report, seen)
  }
}

spec fn spends_a_report(
  reports: Map<Sender, Report>,
  repeated: Repeated,
  before: MarkedUntil,
  after: MarkedUntil,
  sender: Sender,
  mark: Mark,
) -> Bool {
  any seen: Moment {
    is_anothers_time(reports, repeated, sender, seen)
      and not is_spent(before, sender, mark, seen)
      and is_spent(after, sender, mark, seen)
  }
}

spec fn keeps_spent(before: MarkedUntil, after: MarkedUntil) -> Bool {
  every key, until in before { after.get(key) is some(later) and until <= later }
}

proof fn stays_spent(
  reports: Map<Sender, Report>,
  repeated: Repeated,
  first: MarkedUntil,
  before: MarkedUntil,
  after: MarkedUntil,
  sender: Sender,
  mark: Mark,
) {
  require spends_a_report(reports, repeated, first, before, sender, mark),
    keeps_spent(before, after)
  claim spends_a_report(reports, repeated, first, after, sender, mark)
}
