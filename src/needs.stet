// Decides which obstacles need a fresh look, and which come first.
import ./evidence { Condition, Report }
import ./senders { Sender }
import ./site_map { Obstacle }
import ./state { State }
import ./weighing { Testimony }

const fresh_for = 12h

// What has been reported of one obstacle. `own` is the report of the member who is asking.
pub data Sightings { obstacle: Obstacle, testimony: Testimony, own: Report? }

pub fn sightings_of(state: State, obstacle: Obstacle, member: Sender?) -> Sightings {
  claim result.obstacle == obstacle and result.testimony == state.testimony_on(obstacle.name)
  claim match member {
    some(sender) => result.own == state.evidence_on(obstacle.name).reports.get(sender)
    none => result.own is none
  }

  own: Report? = if member is some(sender) {
    state.evidence_on(obstacle.name).reports.get(sender)
  } else {
    none
  }

  Sightings { obstacle, testimony: state.testimony_on(obstacle.name), own }
}

// Those that nobody has seen come first, and then the oldest. Ties keep their order.
pub fn find(all: [Sightings], now: Moment) -> List<Sightings> {
  // It finds just the obstacles that the rule calls for.
  claim every sightings in all { result.has(sightings) == sightings.is_needed(now) }
  claim result.size == all.count(sightings => sightings.is_needed(now))

  all.filter(sightings => sightings.needs_look(now)).sorted_by(sightings => {
    seen = sightings.last_seen(now)
    (seen is not none, seen else Moment.epoch())
  })
}

fn Sightings.needs_look(self, now: Moment) -> Bool {
  claim result == @is_needed(now)

  // It takes someone else to settle a doubt.
  if @own is some(report) and is_fresh(report, now) { return false }

  found: Condition = match weighing.verdict(@testimony, now) {
    :working => :working
    :broken => :broken
    :disputed | :unknown => return true
  }

  agreeing = @testimony.witnesses.filter(witness => {
    witness.report.condition == found and is_fresh(witness.report, now)
  })

  not weighing.are_credible(agreeing)
}

fn is_fresh(report: Report, now: Moment) -> Bool {
  report.stands(now) and now - report.seen < fresh_for
}

// The start of the minute of the newest report that still counts.
pub fn Sightings.last_seen(self, now: Moment) -> Moment? {
  standing = @testimony.witnesses.filter(witness => witness.report.stands(now))
  newest = try standing.max_by(witness => witness.report.seen)
  newest.report.seen.round_down(1m)
}

// ## Terms for the claims

pub spec fn is_in_doubt(testimony: Testimony, now: Moment) -> Bool {
  weighing.verdict(testimony, now) is :disputed | :unknown
}

spec fn Sightings.is_needed(self, now: Moment) -> Bool {
  has_just_looked = @own is some(report) and counts_as_fresh(report, now)
  not has_just_looked and (is_in_doubt(@testimony, now) or trust_in_verdict(@testimony, now) < 40)
}

// The trust behind the fresh reports that agree with the verdict.
spec fn trust_in_verdict(testimony: Testimony, now: Moment) -> Int {
  is_working = weighing.verdict(testimony, now) is :working
  testimony.witnesses.sum(witness => {
    agrees = (witness.report.condition is :working) == is_working
    if agrees and counts_as_fresh(witness.report, now) { witness.trust } else { 0 }
  })
}

// This states the times again, so that a slip in the constants can't pass the claims.
spec fn counts_as_fresh(report: Report, now: Moment) -> Bool { -72h < now - report.seen < 12h }
