// What people have reported about one elevator or ramp.
import server/store
import ./senders { Sender }

// A report is forgotten at this age.
pub const lifetime = 72h

// How far the gateway's clock may run ahead of ours.
pub const clock_tolerance = 5m

// A quota for one obstacle. Beyond it, the oldest report makes way.
pub const max_witnesses = 100

pub type Condition = working | broken

// `seen` is when the sender saw the obstacle, which may be well before the report arrived.
pub data Report { condition: Condition, seen: Moment }

// A report is only far in the future if our clock has been set back since it arrived.
pub fn Report.stands(self, now: Moment) -> Bool { (now - @seen).abs() < lifetime }

pub fn Report.is_postdated(self, now: Moment) -> Bool { @seen - now > clock_tolerance }

// Whether this takes the place of the same sender's other report. A tie goes to "broken", so that
// the order of delivery never matters.
fn Report.replaces(self, other: Report, now: Moment) -> Bool {
  if other.is_postdated(now) or @seen > other.seen { return true }
  @seen == other.seen and @condition is :broken and other.condition is :working
}

// Each sender has one place here, which holds their latest report.
pub type Evidence { pub readonly reports: Map<Sender, Report> = Map() }

pub Evidence is store.Row

pub fn Evidence.new() -> Evidence { Evidence {} }

pub fn Evidence.hear(edit self, sender: Sender, report: Report, now: Moment) {
  // Whatever a sender says, and however often, it adds to nobody else's report.
  claim every other, kept in @reports { other == sender or (old @reports).get(other) == kept }

  // A sender who is already a witness doesn't become a second one, or push anyone out.
  claim if (old @reports).has(sender) { @reports.size == (old @reports).size }

  if @reports.get(sender) is some(earlier) {
    if report.replaces(earlier, now) { @reports[sender] = report }
    return
  }

  @reports[sender] = report
  if @reports.size > max_witnesses { @forget_oldest() }
}

fn Evidence.forget_oldest(edit self) {
  entries = @reports.entry_list()
  if entries.min_by(entry => entry.value.seen) is some(oldest) { @reports.swap_remove(oldest.key) }
}

pub fn Evidence.forget_expired(edit self, now: Moment) {
  @reports.retain((_, report) => report.stands(now))
}
