// Decides which obstacles need a fresh look, and which come first.
import ./evidence { Report }
import ./senders { Sender }
import ./site_map { Obstacle, SiteMap }
import ./state { State }
import ./weighing { Witness }

const fresh_for = 12h

// `seen` is the start of the minute of the newest report that still counts.
pub data Need { obstacle: Obstacle, seen: Moment? }

// Those that nobody has seen come first, and then the oldest. Ties keep the map's order.
pub fn find(state: State, map: SiteMap, member: Sender?, now: Moment) -> List<Need> {
  needs = map.obstacles.filter_map(obstacle => need_of(state, obstacle, member, now))
  needs.sorted_by(need => (need.seen is not none, need.seen else Moment.epoch()))
}

fn need_of(state: State, obstacle: Obstacle, member: Sender?, now: Moment) -> Need? {
  // It takes someone else to settle a doubt.
  if member is some(sender) and has_just_looked(state, obstacle, sender, now) { return none }

  witnesses = state.witnesses(obstacle.name)
  if not needs_look(witnesses, now) { return none }
  Need { obstacle, seen: last_seen(witnesses, now) }
}

fn has_just_looked(state: State, obstacle: Obstacle, sender: Sender, now: Moment) -> Bool {
  state.evidence_on(obstacle.name).reports.get(sender) is some(report) and is_fresh(report, now)
}

fn needs_look(witnesses: [Witness], now: Moment) -> Bool {
  is_in_doubt = weighing.verdict(witnesses, now) is :disputed | :unknown
  is_in_doubt or not witnesses.any(witness => is_fresh(witness.report, now))
}

fn is_fresh(report: Report, now: Moment) -> Bool {
  report.stands(now) and now - report.seen < fresh_for
}

fn last_seen(witnesses: [Witness], now: Moment) -> Moment? {
  standing = witnesses.filter(witness => witness.report.stands(now))
  newest = try standing.max_by(witness => witness.report.seen)
  newest.report.seen.round_down(1m)
}
