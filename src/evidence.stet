// What people have reported about one elevator or ramp.
import server/store
import ./records { Mark }
import ./senders { Sender }

// A report is forgotten at this age.
pub const lifetime = 72h

// How far the gateway's clock may run ahead of ours.
pub const clock_tolerance = 5m

// A quota for one obstacle. Beyond it, the oldest report makes way.
pub const max_witnesses = 100

// A report is judged by those that were made within this time of it.
const judging_window = 1h

pub type Condition = working | broken

// `seen` is when the sender saw the obstacle, which may be well before the report arrived.
pub data Report { condition: Condition, seen: Moment }

// A report is only far in the future if our clock has been set back since it arrived.
pub fn Report.stands(self, now: Moment) -> Bool { (now - @seen).abs() < lifetime }

pub fn Report.is_postdated(self, now: Moment) -> Bool { @seen - now > clock_tolerance }

// Whether this takes the place of the same sender's other report. A tie goes to "broken", so that
// the order of delivery never matters.
fn Report.replaces(self, other: Report, now: Moment) -> Bool {
  if other.is_postdated(now) or @seen > other.seen { return true }
  @seen == other.seen and @condition is :broken and other.condition is :working
}

pub type Evidence {
  // Each sender has one place here, which holds their latest report.
  pub readonly reports: Map<Sender, Report> = Map(),

  // When each new report may be judged. Repeating it neither puts that off nor earns a second mark.
  judgments_due: Map<Sender, Moment> = Map(),
}

pub Evidence is store.Row

pub fn Evidence.new() -> Evidence { Evidence {} }

pub fn Evidence.hear(edit self, sender: Sender, report: Report, now: Moment) {
  // Whatever a sender says, and however often, it adds to nobody else's report.
  claim every other, kept in @reports { other == sender or (old @reports).get(other) == kept }

  // A sender who is already a witness doesn't become a second one, or push anyone out.
  claim if (old @reports).has(sender) { @reports.size == (old @reports).size }

  // A sender's newer report is always kept, and so is their first while there's room.
  claim if (old @reports).get(sender) is some(last) {
    report.seen <= last.seen or @reports.get(sender) == report
  } else {
    (old @reports).size >= max_witnesses or @reports.get(sender) == report
  }

  earlier = @reports.get(sender)
  if earlier is some(other) and not report.replaces(other, now) { return }
  @reports[sender] = report
  if not @judgments_due.has(sender) { @judgments_due[sender] = now + judging_window }
  if earlier is none and @reports.size > max_witnesses { @forget_oldest() }
}

fn Evidence.forget_oldest(edit self) {
  entries = @reports.entry_list()
  if entries.min_by(entry => entry.value.seen) is some(oldest) {
    @reports.swap_remove(oldest.key)
    @judgments_due.swap_remove(oldest.key)
  }
}

pub fn Evidence.forget_expired(edit self, now: Moment) {
  @reports.retain((_, report) => report.stands(now))
  @judgments_due.retain((sender, _) => @reports.has(sender))
}

// Judges each report that's due against the other credible senders' reports from about that time.
pub fn Evidence.judge(edit self, credible: Set<Sender>, now: Moment) -> List<(Sender, Mark)> {
  var marks = List<(Sender, Mark)>()
  for sender, due in @judgments_due {
    if due > now { continue }
    report = @reports[sender]
    var agreeing = 0, disagreeing = 0
    for witness, other in @reports {
      is_near = (other.seen - report.seen).abs() <= judging_window
      if witness == sender or not is_near or not credible.has(witness) { continue }
      if other.condition == report.condition { agreeing += 1 } else { disagreeing += 1 }
    }

    if records.mark_for(agreeing, disagreeing) is some(mark) { marks.push((sender, mark)) }
  }

  @judgments_due.retain((_, due) => due > now)
  marks
}
