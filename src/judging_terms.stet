// The terms that the claims on judging use.
part of evidence

// ## Hearing a report

// What has to hold of the evidence before and after it hears `sender`'s report.
spec fn spoils_no_judgment(
  before: Evidence,
  after: Evidence,
  sender: Sender,
  report: Report,
  now: Moment,
) -> Bool {
  puts_off_no_judgment(before, after, sender, report, now)
    and lets_no_report_escape(before, after, sender)
    and keeps_senders_say(before, after, sender, report, now)
    and makes_up_no_look(before, after, sender)
    and identical(after.marked_until, before.marked_until)  // No report can earn a mark again.
}

// No repeat puts off a judgment.
spec fn puts_off_no_judgment(
  before: Evidence,
  after: Evidence,
  sender: Sender,
  report: Report,
  now: Moment,
) -> Bool {
  every waiting, due in before.judgments_due {
    not before.reports.has(sender)
      or after.judgments_due.get(waiting) == due
      or (waiting != sender
        and before.reports.get(waiting) is some(saved)
        and gives_way(saved, report, now))
  }
}

// Nor does it take an earlier report out of the sender's own.
spec fn lets_no_report_escape(before: Evidence, after: Evidence, sender: Sender) -> Bool {
  every said: Report {
    if before.awaits_judgment(sender, said) { after.awaits_judgment(sender, said) }
  }
}

// Nor does it take the sender out of anyone else's.
spec fn keeps_senders_say(
  before: Evidence,
  after: Evidence,
  sender: Sender,
  report: Report,
  now: Moment,
) -> Bool {
  last = before.reports.get(sender) else return true
  if last.condition != report.condition or last.seen > now + 5m { return true }
  every judged: Report {
    if before.looked_near(sender, last, judged) {
      after.reports.get(sender) is some(latest) and after.looked_near(sender, latest, judged)
    }
  }
}

// The only time that's added to anyone's is that of the sender's last report.
spec fn makes_up_no_look(before: Evidence, after: Evidence, sender: Sender) -> Bool {
  every witness, times in after.earlier_looks {
    every time in times {
      (before.earlier_looks.get(witness) is some(known) and known.has(time))
        or (witness == sender and before.reports.get(sender)?.seen == time)
    }
  }
}

spec fn stands_for(kept: Report, said: Report) -> Bool {
  kept.condition == said.condition and kept.seen.round_down(1m) == said.seen.round_down(1m)
}

spec fn Evidence.awaits_judgment(self, sender: Sender, said: Report) -> Bool {
  @judgments_due.has(sender)
    and @reports.get(sender) is some(latest)
    and (stands_for(latest, said)
      or (@to_answer_for.get(sender) is some(replaced)
        and replaced.any(kept => stands_for(kept, said))))
}

// ## Who has a say

// Whether a witness who reported `condition` at that time counts when `report` is judged.
spec fn has_say(condition: Condition, time: Moment, report: Report) -> Bool {
  if report.condition is :broken and condition is :working {
    0s <= time - report.seen <= 1h
  } else {
    -1h <= time - report.seen <= 1h
  }
}

spec fn any_has_say(condition: Condition, times: [Moment], report: Report) -> Bool {
  times.any(time => has_say(condition, time, report))
}

spec fn Evidence.said_at(self, witness: Sender, latest: Report, seen: Moment) -> Bool {
  latest.seen == seen or (@earlier_looks.get(witness) is some(times) and times.has(seen))
}

spec fn Evidence.looked_near(self, witness: Sender, latest: Report, judged: Report) -> Bool {
  has_say(latest.condition, latest.seen, judged)
    or (@earlier_looks.get(witness) is some(times) and any_has_say(latest.condition, times, judged))
}

// Of those who have a say, the ones who disagree lead by two or more.
spec fn is_outvoted(report: Report, others: [Report]) -> Bool {
  near = others.filter(other => has_say(other.condition, other.seen, report))
  near.count(other => other.condition != report.condition)
    >= near.count(other => other.condition == report.condition) + 2
}

// Whether the credible witnesses other than its sender outvote this report.
spec fn Evidence.outvotes(self, report: Report, sender: Sender, credible: Set<Sender>) -> Bool {
  opaque
  others = @reports.filter_map((witness, latest) => {
    if witness != sender and credible.has(witness) {
      some(@report_near(witness, latest, report))
    } else {
      none
    }
  })

  is_outvoted(report, others)
}

// Whether the sender still says something that was outvoted at any of the times that they said it.
spec fn Evidence.was_outvoted(self, sender: Sender, credible: Set<Sender>) -> Bool {
  opaque
  latest = @reports.get(sender) else return false
  if @outvotes(latest, sender, credible) { return true }
  earlier = @to_answer_for.get(sender) else return false
  earlier.any(said => said.condition == latest.condition and @outvotes(said, sender, credible))
}

// ## Spending reports on marks

// Whether a report from that time can no longer earn the sender this mark.
spec fn Evidence.is_spent(self, sender: Sender, mark: Mark, seen: Moment) -> Bool {
  @marked_until.get((sender, mark)) is some(until) and seen <= until
}

// Whether someone other than the sender made a report at that time.
spec fn Evidence.is_anothers_time(self, sender: Sender, seen: Moment) -> Bool {
  any witness, report in @reports { witness != sender and @said_at(witness, report, seen) }
}

spec fn spends_a_report(before: Evidence, after: Evidence, sender: Sender, mark: Mark) -> Bool {
  any seen: Moment {
    before.is_anothers_time(sender, seen)
      and not before.is_spent(sender, mark, seen)
      and after.is_spent(sender, mark, seen)
  }
}

spec fn keeps_spent(before: Evidence, after: Evidence) -> Bool {
  every key, until in before.marked_until {
    after.marked_until.get(key) is some(later) and until <= later
  }
}
