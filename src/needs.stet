// Decides which obstacles need a fresh look, and which come first.
import ./evidence { Report }
import ./senders { Sender }
import ./site_map { Obstacle }
import ./state { State }
import ./weighing { Witness }

const fresh_for = 12h

// What has been reported of one obstacle. `own` is the report of the member who is asking.
pub data Sightings { obstacle: Obstacle, witnesses: List<Witness>, own: Report? }

pub fn sightings_of(state: State, obstacle: Obstacle, member: Sender?) -> Sightings {
  own: Report? = if member is some(sender) {
    state.evidence_on(obstacle.name).reports.get(sender)
  } else {
    none
  }

  Sightings { obstacle, witnesses: state.witnesses(obstacle.name), own }
}

// Those that nobody has seen come first, and then the oldest. Ties keep their order.
pub fn find(all: [Sightings], now: Moment) -> List<Sightings> {
  all.filter(sightings => sightings.needs_look(now)).sorted_by(sightings => {
    seen = sightings.last_seen(now)
    (seen is not none, seen else Moment.epoch())
  })
}

fn Sightings.needs_look(self, now: Moment) -> Bool {
  // It takes someone else to settle a doubt.
  if @own is some(report) and is_fresh(report, now) { return false }

  weighing.verdict(@witnesses, now) is :disputed | :unknown
    or not @witnesses.any(witness => is_fresh(witness.report, now))
}

fn is_fresh(report: Report, now: Moment) -> Bool {
  report.stands(now) and now - report.seen < fresh_for
}

// The start of the minute of the newest report that still counts.
pub fn Sightings.last_seen(self, now: Moment) -> Moment? {
  standing = @witnesses.filter(witness => witness.report.stands(now))
  newest = try standing.max_by(witness => witness.report.seen)
  newest.report.seen.round_down(1m)
}
