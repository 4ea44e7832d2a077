// What people have reported about one elevator or ramp. This file keeps the reports, and
// judging.stet judges their senders.
part judging, judging_terms

import server/store
import ./records { Mark }
import ./senders { Sender }

// A report is forgotten at this age.
pub const lifetime = 72h

// How far the gateway's clock may run ahead of ours.
pub const clock_tolerance = 5m

// A quota for one obstacle. Beyond it, the oldest report makes way.
pub const max_witnesses = 100

const year_10000 = Moment.from_seconds(253_402_300_800)

pub type Condition = working | broken

// `seen` is when the sender saw the obstacle, which may be well before the report arrived.
pub data Report { condition: Condition, seen: Moment }

// A report as the gateway forwards it, which may not say when it was sent.
pub data Message { condition: Condition, sent: Moment? }

// A report is only far in the future if our clock has been set back since it arrived.
pub fn Report.stands(self, now: Moment) -> Bool { (now - @seen).abs() < lifetime }

pub fn Report.has_expired(self, now: Moment) -> Bool { now - @seen >= lifetime }

pub fn Report.is_postdated(self, now: Moment) -> Bool { @seen - now > clock_tolerance }

// Whether this takes the place of the same sender's other report. A tie goes to "broken", so that
// the order of delivery never matters.
fn Report.replaces(self, other: Report, now: Moment) -> Bool {
  if other.is_postdated(now) or @seen > other.seen { return true }
  @seen == other.seen and @condition is :broken and other.condition is :working
}

type MarkedUntil = Map<(Sender, Mark), Moment>

pub type Evidence {
  // Each sender has one place here, which holds their latest report.
  pub readonly reports: Map<Sender, Report> = Map(),

  // When each new report may be judged. Repeating it meanwhile doesn't put that off.
  judgments_due: Map<Sender, Moment> = Map(),

  // Earlier reports are kept twice, since they serve two ends and last for different times. These
  // are for judging the sender: what they've replaced while waiting for that, so that none escapes.
  // They outlast a change of mind, and go once the sender has been judged.
  to_answer_for: Map<Sender, List<Report>> = Map(),

  // These are for judging everyone else: the earlier times at which the sender said what they say
  // now. They outlast the sender's own judgment, and go at a change of mind or after 72 hours.
  earlier_looks: Map<Sender, List<Moment>> = Map(),

  // The time of the newest report that has earned each sender each kind of mark. Another such mark
  // takes a newer one. This outlasts the sender's own report, which could be pushed out and resent.
  marked_until: MarkedUntil = Map(),

  // Whether these reports only show an outage because others that disputed it have been forgotten.
  pub is_leftover: Bool = false,
}

pub Evidence is store.Row { to_answer_for as "replaced", earlier_looks as "repeated" }

pub fn Evidence.new() -> Evidence { Evidence {} }

// A message with no time is the latest word, though what came before it may be dated a little ahead
// of our clock. So it's dated after everyone's reports.
pub fn Evidence.date(self, message: Message, now: Moment) -> Report {
  require now < year_10000  // A Moment can't grow for ever.
  claim result.condition == message.condition
  claim if message.sent is some(sent) {
    result.seen == sent
  } else {
    now <= result.seen <= now + 5m + 1us and every _, report in @reports {
      if report.seen <= now + 5m { report.seen < result.seen }
    }
  }

  Message { condition, sent } = message
  if sent is some(seen) { return Report { condition, seen } }
  var seen = now
  for _, report in @reports {
    if not report.is_postdated(now) { seen = max(seen, report.seen + 1us) }
  }

  Report { condition, seen }
}

pub fn Evidence.hear(edit self, sender: Sender, report: Report, now: Moment) {
  // Whatever a sender says, and however often, it adds to nobody else's report.
  claim every other, kept in @reports { other == sender or (old @reports).get(other) == kept }

  // A sender who is already a witness doesn't become a second one, or push anyone out, except that
  // an alarm forgets reports of working that are dated over five minutes ahead.
  claim if (old @reports).has(sender) {
    @reports.has(sender) and every other, before in old @reports {
      @reports.has(other) or gives_way(before, report, now)
    }
  }

  // Once an alarm is saved, none of those is left.
  claim if @reports.get(sender) == report and (old @reports).get(sender) != report {
    every _, kept in @reports { not gives_way(kept, report, now) }
  }

  // A sender's newer report is always kept, and so is their first while there's room.
  claim if (old @reports).get(sender) is some(last) {
    report.seen <= last.seen or @reports.get(sender) == report
  } else {
    (old @reports).size >= max_witnesses or @reports.get(sender) == report
  }

  // So is any that follows one from a clock that ran fast.
  claim if (old @reports).get(sender) is some(last) and last.seen > now + 5m {
    @reports.get(sender) == report
  }

  claim spoils_no_judgment(old self, self, sender, report, now)

  earlier = @reports.get(sender)
  if earlier is some(other) and not report.replaces(other, now) { return }
  @reports[sender] = report
  @note_for_judging(sender, earlier, report, now)
  if report.condition is :broken { @forget_postdated_working(now) }
  if earlier is none and @reports.size > max_witnesses { @forget_oldest() }
}

// A report that a fast clock dated would overrule an alarm that was really raised after it.
fn Evidence.forget_postdated_working(edit self, now: Moment) {
  claim @reports.size <= (old @reports).size and identical(@marked_until, old @marked_until)
  claim every witness: Sender {
    if (old @reports).get(witness) is some(report) and is_postdated_working(report, now) {
      not @reports.has(witness) and not @earlier_looks.has(witness)
    } else {
      @keeps_all_of(witness, old self)
    }
  }

  postdated = @reports.filter_map((witness, report) => {
    if report.condition is :working and report.is_postdated(now) { some(witness) } else { none }
  })

  for at, witness in postdated {
    invariant @reports.size <= (old @reports).size and identical(@marked_until, old @marked_until)
    invariant every other: Sender {
      if postdated[..at].has(other) {
        not @reports.has(other) and not @earlier_looks.has(other)
      } else {
        @keeps_all_of(other, old self)
      }
    }

    @forget(witness)
  }
}

fn Evidence.forget_oldest(edit self) {
  entries = @reports.entry_list()
  if entries.min_by(entry => entry.value.seen) is some(oldest) { @forget(oldest.key) }
}

fn Evidence.forget(edit self, witness: Sender) {
  @reports.swap_remove(witness)
  @judgments_due.swap_remove(witness)
  @to_answer_for.swap_remove(witness)
  @earlier_looks.swap_remove(witness)
}

pub fn Evidence.forget_expired(edit self, now: Moment) {
  // Only a report that's 72 hours from now is forgotten, and none is made up.
  claim every sender, report in old @reports {
    @reports.get(sender) == if -72h < now - report.seen < 72h { some(report) } else { none }
  }

  claim every sender, _ in @reports { (old @reports).has(sender) }

  // A report that has earned a mark stays spent for as long as it could count.
  claim every key, seen in old @marked_until {
    if -72h < now - seen < 72h { @marked_until.get(key) == seen }
  }

  @reports.retain((_, report) => report.stands(now))
  @judgments_due.retain((sender, _) => @reports.has(sender))
  @to_answer_for.retain((sender, _) => @reports.has(sender))
  @earlier_looks.retain((sender, _) => @reports.has(sender))
  for _, edit times in @earlier_looks { times.retain(seen => (now - seen).abs() < lifetime) }
  @marked_until.retain((_, seen) => (now - seen).abs() < lifetime)
}

// ## Terms for the claims

// Whether a saved report is one that's forgotten when `heard` is saved.
spec fn gives_way(saved: Report, heard: Report, now: Moment) -> Bool {
  heard.condition is :broken and is_postdated_working(saved, now)
}

spec fn is_postdated_working(report: Report, now: Moment) -> Bool {
  report.condition is :working and report.seen > now + 5m
}

spec fn Evidence.keeps_all_of(self, witness: Sender, before: Evidence) -> Bool {
  @reports.get(witness) == before.reports.get(witness)
    and @judgments_due.get(witness) == before.judgments_due.get(witness)
    and @to_answer_for.get(witness) == before.to_answer_for.get(witness)
    and @earlier_looks.get(witness) == before.earlier_looks.get(witness)
}
