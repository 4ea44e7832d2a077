// What people have reported about one elevator or ramp.
import server/store
import ./records { Mark }
import ./senders { Sender }

// A report is forgotten at this age.
pub const lifetime = 72h

// How far the gateway's clock may run ahead of ours.
pub const clock_tolerance = 5m

// A quota for one obstacle. Beyond it, the oldest report makes way.
pub const max_witnesses = 100

// A report is judged by those that were made within this time of it.
const judging_window = 1h

pub type Condition = working | broken

// `seen` is when the sender saw the obstacle, which may be well before the report arrived.
pub data Report { condition: Condition, seen: Moment }

// A report is only far in the future if our clock has been set back since it arrived.
pub fn Report.stands(self, now: Moment) -> Bool { (now - @seen).abs() < lifetime }

pub fn Report.is_postdated(self, now: Moment) -> Bool { @seen - now > clock_tolerance }

// Whether this takes the place of the same sender's other report. A tie goes to "broken", so that
// the order of delivery never matters.
fn Report.replaces(self, other: Report, now: Moment) -> Bool {
  if other.is_postdated(now) or @seen > other.seen { return true }
  @seen == other.seen and @condition is :broken and other.condition is :working
}

pub type Evidence {
  // Each sender has one place here, which holds their latest report.
  pub readonly reports: Map<Sender, Report> = Map(),

  // When each new report may be judged. Repeating it neither puts that off nor earns a second mark.
  judgments_due: Map<Sender, Moment> = Map(),

  // The reports that a sender has replaced while waiting to be judged, so that none escapes.
  replaced: Map<Sender, List<Report>> = Map(),

  // The time of the newest report that has earned each sender each kind of mark. Another such mark
  // takes a newer one. This outlasts the sender's own report, which could be pushed out and resent.
  marked_until: Map<(Sender, Mark), Moment> = Map(),
}

pub Evidence is store.Row

pub fn Evidence.new() -> Evidence { Evidence {} }

pub fn Evidence.hear(edit self, sender: Sender, report: Report, now: Moment) {
  // Whatever a sender says, and however often, it adds to nobody else's report.
  claim every other, kept in @reports { other == sender or (old @reports).get(other) == kept }

  // A sender who is already a witness doesn't become a second one, or push anyone out.
  claim if (old @reports).has(sender) { @reports.size == (old @reports).size }

  // A sender's newer report is always kept, and so is their first while there's room.
  claim if (old @reports).get(sender) is some(last) {
    report.seen <= last.seen or @reports.get(sender) == report
  } else {
    (old @reports).size >= max_witnesses or @reports.get(sender) == report
  }

  earlier = @reports.get(sender)
  if earlier is some(other) and not report.replaces(other, now) { return }
  @reports[sender] = report
  if not @judgments_due.has(sender) {
    @judgments_due[sender] = now + judging_window
  } else if earlier is some(other) {
    keep_for_judgment(edit @replaced.get_or_insert(sender, []), other)
  }

  if earlier is none and @reports.size > max_witnesses { @forget_oldest() }
}

// One report stands for all that say the same in its minute, so a flood takes little room.
fn keep_for_judgment(edit replaced: List<Report>, report: Report) {
  is_covered = replaced.any(kept => {
    kept.condition == report.condition and kept.seen.round_down(1m) == report.seen.round_down(1m)
  })

  if not is_covered { replaced.push(report) }
}

fn Evidence.forget_oldest(edit self) {
  entries = @reports.entry_list()
  if entries.min_by(entry => entry.value.seen) is some(oldest) {
    @reports.swap_remove(oldest.key)
    @judgments_due.swap_remove(oldest.key)
    @replaced.swap_remove(oldest.key)
  }
}

pub fn Evidence.forget_expired(edit self, now: Moment) {
  @reports.retain((_, report) => report.stands(now))
  @judgments_due.retain((sender, _) => @reports.has(sender))
  @replaced.retain((sender, _) => @reports.has(sender))
  @marked_until.retain((_, seen) => (now - seen).abs() < lifetime)
}

// Gives at most one mark to each sender who is due, by what the other credible senders have said.
pub fn Evidence.judge(edit self, credible: Set<Sender>, now: Moment) -> List<(Sender, Mark)> {
  witnesses = @reports.entry_list().filter(entry => credible.has(entry.key))
  var marks = List<(Sender, Mark)>()
  for sender, due in @judgments_due {
    if due > now { continue }
    others = witnesses.filter(entry => entry.key != sender).map(entry => entry.value)
    Finding { mark, newest } = worst_finding(@to_judge(sender), others) else continue
    if @marked_until.get((sender, mark)) is some(used) and newest <= used { continue }
    @marked_until[(sender, mark)] = newest
    marks.push((sender, mark))
  }

  @judgments_due.retain((_, due) => due > now)
  @replaced.retain((sender, _) => @judgments_due.has(sender))
  marks
}

// A sender answers for each time that they said what they say now, but may correct themselves.
fn Evidence.to_judge(self, sender: Sender) -> List<Report> {
  latest = @reports[sender]
  replaced = @replaced.get(sender) else return [latest]
  replaced.filter(report => report.condition == latest.condition) + [latest]
}

// A mark, and the time of the newest report on the side that calls for it.
data Finding { mark: Mark, newest: Moment }

fn worst_finding(reports: [Report], others: [Report]) -> Finding? {
  findings = reports.filter_map(report => finding_on(report, others))
  findings.max_by(finding => (finding.mark is :contradicted, finding.newest))
}

fn finding_on(report: Report, others: [Report]) -> Finding? {
  near = others.filter(other => (other.seen - report.seen).abs() <= judging_window)
  agreeing = near.filter(other => other.condition == report.condition)
  disagreeing = near.filter(other => other.condition != report.condition)
  mark = try records.mark_for(agreeing.size, disagreeing.size)
  side = if mark is :upheld { agreeing } else { disagreeing }
  newest = side.max_by(other => other.seen) else panic("a mark takes a witness")
  Finding { mark, newest: newest.seen }
}
