// Judges each sender by what the other witnesses of an obstacle have said.
part of evidence

// A report is judged by those that were made within this time of it.
const judging_window = 1h

// Whether another sender's report counts when this one is judged. What worked before an alarm may
// have failed since, so that says nothing against it.
fn Report.is_judged_by(self, other: Report) -> Bool {
  is_against_alarm = @condition is :broken and other.condition is :working
  earliest = if is_against_alarm { 0s } else { -judging_window }
  earliest <= other.seen - @seen <= judging_window
}

// ## What's kept for judging

// Takes note of a sender's report, which has taken the place of any `earlier` one of theirs.
fn Evidence.note_for_judging(
  edit self,
  sender: Sender,
  earlier: Report?,
  report: Report,
  now: Moment,
) {
  if earlier is some(other) and other.condition == report.condition and other.seen < report.seen {
    keep_time(edit @earlier_looks.get_or_insert(sender, []), other, report.seen)
  } else {
    @earlier_looks.swap_remove(sender)
  }

  if not @judgments_due.has(sender) {
    @judgments_due[sender] = now + judging_window
  } else if earlier is some(other) {
    keep_for_judgment(edit @to_answer_for.get_or_insert(sender, []), other)
  }
}

// One report stands for all that say the same in its minute, so a flood takes little room.
fn keep_for_judgment(edit replaced: List<Report>, report: Report) {
  claim replaced.any(kept => stands_for(kept, report))
  claim every kept in old replaced { replaced.has(kept) }

  is_covered = replaced.any(kept => {
    kept.condition == report.condition and kept.seen.round_down(1m) == report.seen.round_down(1m)
  })

  if not is_covered { replaced.push(report) }
}

// A time isn't needed if every report that it would judge is also judged by the one before or the
// one after. A report of working judges the alarms of just one hour, so more of those are needed.
fn keep_time(edit times: List<Moment>, said: Report, next: Moment) {
  require said.seen < next
  claim times == old times or times == (old times) + [said.seen]
  claim every judged: Report {
    if any_has_say(said.condition, old times, judged)
        or has_say(said.condition, said.seen, judged) {
      any_has_say(said.condition, times, judged) or has_say(said.condition, next, judged)
    }
  }

  widest_gap = if said.condition is :working { judging_window } else { judging_window * 2 }
  is_covered = times.last() is some(last) and last <= said.seen and next - last <= widest_gap
  if not is_covered { times.push(said.seen) }
}

// ## Giving marks

// A mark, and the time of the newest report on the side that calls for it.
data Finding { mark: Mark, newest: Moment }

// Gives at most one mark to each sender who is due, by what the other credible senders have said.
pub fn Evidence.judge(edit self, credible: Set<Sender>, now: Moment) -> Map<Sender, Mark> {
  // Each mark spends a report of someone else's, which has never earned the sender that mark
  // before.
  claim every sender, mark in result { spends_a_report(old self, self, sender, mark) }
  claim keeps_spent(old self, self)
  claim identical(@reports, old @reports) and identical(@earlier_looks, old @earlier_looks)

  // A sender who is due and was outvoted is contradicted, unless they already were on this
  // obstacle.
  claim every sender, due in old @judgments_due {
    if due <= now and (old self).was_outvoted(sender, credible) {
      result.get(sender) == :contradicted or (old @marked_until).has((sender, :contradicted))
    }
  }

  // Nobody else is.
  claim every sender, mark in result {
    mark is :upheld or (old self).was_outvoted(sender, credible)
  }

  findings = @new_findings(credible, now)
  marks = give_marks(findings, edit @marked_until)
  @judgments_due.retain((_, due) => due > now)
  @to_answer_for.retain((sender, _) => @judgments_due.has(sender))
  marks
}

// What's found of the senders who are due, leaving out what has earned them its mark already.
fn Evidence.new_findings(self, credible: Set<Sender>, now: Moment) -> Map<Sender, Finding> {
  claim every sender, found in result {
    @is_anothers_time(sender, found.newest)
      and not @is_spent(sender, found.mark, found.newest)
      and (found.mark is :upheld or @was_outvoted(sender, credible))
  }

  claim every sender, due in @judgments_due {
    if due <= now and @was_outvoted(sender, credible) {
      result.get(sender)?.mark == :contradicted or @marked_until.has((sender, :contradicted))
    }
  }

  var findings = Map<Sender, Finding>()
  for sender, due in @judgments_due {
    if due > now { continue }
    found = @finding_for(sender, credible) else continue
    if @marked_until.get((sender, found.mark)) is some(used) and found.newest <= used { continue }
    findings[sender] = found
  }

  findings
}

// Each mark spends the reports that called for it.
fn give_marks(findings: Map<Sender, Finding>, edit marked_until: MarkedUntil) -> Map<Sender, Mark> {
  claim every sender: Sender { result.get(sender) == findings.get(sender)?.mark }
  claim every sender, found in findings { marked_until.get((sender, found.mark)) == found.newest }
  claim every key, until in old marked_until {
    result.get(key.0) == key.1 or marked_until.get(key) == until
  }

  var marks = Map<Sender, Mark>()
  for sender, found in findings {
    marks[sender] = found.mark
    marked_until[(sender, found.mark)] = found.newest
  }

  marks
}

// A sender answers for each time that they said what they say now, but may correct themselves.
fn Evidence.finding_for(self, sender: Sender, credible: Set<Sender>) -> Finding? {
  claim if result is some(found) { @is_anothers_time(sender, found.newest) }
  claim (result?.mark == :contradicted) == @was_outvoted(sender, credible)

  latest = @reports[sender]
  replaced = @to_answer_for.get(sender) else return @compare(latest, sender, credible)
  said = replaced.filter(report => report.condition == latest.condition) + [latest]
  @worst_finding(said, sender, credible)
}

fn Evidence.worst_finding(self, said: [Report], sender: Sender, credible: Set<Sender>) -> Finding? {
  claim if result is some(found) { @is_anothers_time(sender, found.newest) }

  // If any of the reports is outvoted, the others don't save the sender.
  claim (result?.mark == :contradicted) == said.any(report => @outvotes(report, sender, credible))

  findings = said.filter_map(report => @compare(report, sender, credible))
  findings.max_by(finding => (finding.mark is :contradicted, finding.newest))
}

fn Evidence.compare(self, report: Report, sender: Sender, credible: Set<Sender>) -> Finding? {
  claim if result is some(found) { @is_anothers_time(sender, found.newest) }
  claim (result?.mark == :contradicted) == @outvotes(report, sender, credible)

  others = @reports.filter_map((witness, latest) => {
    if witness != sender and credible.has(witness) {
      some(@report_near(witness, latest, report))
    } else {
      none
    }
  })

  finding_on(report, others)
}

// The one report that speaks for a witness when another sender's is judged.
fn Evidence.report_near(self, witness: Sender, latest: Report, judged: Report) -> Report {
  claim result.condition == latest.condition and @said_at(witness, latest, result.seen)
  claim has_say(result.condition, result.seen, judged) == @looked_near(witness, latest, judged)

  if judged.is_judged_by(latest) { return latest }
  times = @earlier_looks.get(witness) else return latest
  time = times.last_where(seen => judged.is_judged_by(Report { ..latest, seen })) else return latest
  Report { condition: latest.condition, seen: time }
}

fn finding_on(report: Report, others: [Report]) -> Finding? {
  claim if result is some(found) { others.any(other => other.seen == found.newest) }
  claim (result?.mark == :contradicted) == is_outvoted(report, others)

  // An alarm is never contradicted by what people saw before it.
  claim if report.condition is :broken and result?.mark == :contradicted {
    others.count(other => other.condition is :working and other.seen >= report.seen) >= 2
  }

  near = others.filter(other => report.is_judged_by(other))
  prove near == others.filter(other => has_say(other.condition, other.seen, report))
  agreeing = near.filter(other => other.condition == report.condition)
  disagreeing = near.filter(other => other.condition != report.condition)
  mark = try records.mark_for(agreeing.size, disagreeing.size)
  side = if mark is :upheld { agreeing } else { disagreeing }
  newest = side.max_by(other => other.seen) else panic("a mark takes a witness")
  Finding { mark, newest: newest.seen }
}
