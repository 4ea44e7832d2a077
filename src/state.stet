// The stored data, and the changes that can be made to it. Nothing here waits or reads the clock.
import server/saved_state
import server/store
import ./access { Survey }
import ./evidence { Evidence, Message, Report }
import ./ledger { Ledger, is_whole_minute }
import ./records { Mark, Record, credible_trust }
import ./routes { Leg }
import ./senders { Sender }
import ./site_map { SiteMap, Way }
import ./weighing { Testimony, Verdict, Witness }

pub type State {
  evidence: store.Table<Text, Evidence> = store.Table(),  // by obstacle
  records: store.Table<Sender, Record> = store.Table(),
  pub readonly ledger: Ledger = Ledger(),
  settled_until: Moment = Moment.epoch(),  // always a whole minute
}

pub State is store.Tables

pub State is saved_state.Stored {
  fn rules(_before: State, _after: State, edit _tx: saved_state.Tx) {}
}

pub const database = saved_state.Database<State>.new()

pub fn State.evidence_on(self, obstacle: Str) -> Evidence {
  @evidence.get(obstacle) else Evidence()
}

pub fn State.record_of(self, sender: Sender) -> Record { @records.get(sender) else Record() }

pub fn State.testimony_on(self, obstacle: Str) -> Testimony {
  // Each sender is one witness.
  claim result.witnesses.map(witness => witness.report) == @reports_on(obstacle)

  @testimony_in(@evidence_on(obstacle))
}

fn State.testimony_in(self, heard: Evidence) -> Testimony {
  witnesses =
    heard.reports.map((sender, report) => Witness { report, trust: @record_of(sender).trust() })
  Testimony { witnesses, is_leftover: heard.is_leftover }
}

fn State.verdict_on(self, obstacle: Str, now: Moment) -> Verdict {
  claim if result is :working { @has_recent_evidence(obstacle, now) }

  weighing.verdict(@testimony_on(obstacle), now)
}

fn State.verdict_to_plan(self, obstacle: Str, now: Moment, when: Moment) -> Verdict {
  claim if result is :working { @has_recent_evidence(obstacle, when) }

  weighing.verdict_to_plan(@testimony_on(obstacle), now, when)
}

// Goes by what's known now, for a visit at `when`.
pub fn State.survey(self, map: SiteMap, now: Moment, when: Moment) -> Survey {
  claim identical(result.map, map) and result.verdicts.size == map.obstacles.size
  claim every place: Size { (result.open.get(place) == true) == map.is_open(place, when) }
  claim every at, verdict in result.verdicts {
    verdict is not :working or @has_recent_evidence(map.obstacles[at].name, when)
  }

  claim every place: Size {
    if result.is_reachable(place) {
      @confirms_route(map, result.confirmed_route(place), place, when)
    }
  }

  verdicts = map.obstacles.map(obstacle => @verdict_to_plan(obstacle.name, now, when))
  Survey(map, verdicts, map.open_places(when))
}

// ## Reports

pub fn State.hear(edit self, obstacle: Str, sender: Sender, message: Message, now: Moment) {
  // A report by itself changes nobody's trust, and nothing that was lost.
  claim identical(@records, old @records) and identical(@ledger, old @ledger)

  // It's kept, unless it has a time and the sender has one that's as new, or the obstacle has its
  // 100 witnesses.
  claim @evidence.row(obstacle) is some(after)
    and (after.reports.size >= 100
      or (after.reports.get(sender) is some(kept) and match message.sent {
        none => kept.condition == message.condition and kept.seen >= now
        some(seen) => kept == Report { condition: message.condition, seen } or kept.seen >= seen
      }))

  // A report with no time is later than all that were saved before it, unless they're dated over
  // five minutes ahead.
  claim if message.sent is none and @evidence_on(obstacle).reports.get(sender) is some(kept) {
    every _, earlier in (old self).evidence_on(obstacle).reports {
      earlier.seen < kept.seen or earlier.seen > now + 5m
    }
  }

  // Whatever the clock has done, an alarm with no time comes after every report of working.
  claim if message.condition is :broken and message.sent is none {
    after = @evidence_on(obstacle).reports
    every _, kept in after {
      if kept.condition is :working and after.get(sender) is some(alarm) { kept.seen < alarm.seen }
    }
  }

  // Whatever is forgotten on the way, a report of working never turns the obstacle broken.
  claim if message.condition is :working and @verdict_on(obstacle, now) is :broken {
    (old self).verdict_on(obstacle, now) is :broken
  }

  // No other obstacle's reports change.
  claim @evidence.differs_only_at(old @evidence, obstacle)

  @restart_count_after_fast_clock(now)
  var heard = @evidence_on(obstacle)
  heard.forget_expired(now)
  last = copy heard.reports.get(sender)
  report = heard.date(message, now)

  // These two steps spare the claim on a report with no time a long search.
  prove if message.sent is none {
    every _, earlier in (old self).evidence_on(obstacle).reports {
      earlier.seen < report.seen or earlier.seen > now + 5m
    }
  }

  heard.hear(sender, report, now)
  prove if message.sent is none and heard.reports.get(sender) is some(kept) { kept == report }

  // A line that's forwarded again, or that wasn't kept, tells us nothing, so it can't start an
  // outage.
  is_new = last != report and heard.reports.get(sender) == report
  @save(obstacle, heard, has_new_alarm: is_new and report.condition is :broken, now)
}

// Saves an obstacle's reports, some of which may just have been forgotten. If that alone would make
// it broken, the rest are marked as leftovers.
fn State.save(edit self, obstacle: Str, take heard: Evidence, has_new_alarm: Bool, now: Moment) {
  // Without a new alarm, the obstacle never turns broken.
  claim if not has_new_alarm and @verdict_on(obstacle, now) is :broken {
    (old self).verdict_on(obstacle, now) is :broken
  }

  heard.is_leftover = false
  if not has_new_alarm {
    looks_broken = weighing.verdict(@testimony_in(heard), now) is :broken
    heard.is_leftover = looks_broken and @verdict_on(obstacle, now) is not :broken
  }

  @evidence.put(obstacle, heard)
}

// ## The passing of time

const longest_wait_for_clock = 24h * 7

// If the clock is set back, nothing is settled until it has caught up. But it may have run fast and
// been put right, and the count mustn't then stop for months. So a clock that's over a week behind
// is believed when a report arrives.
fn State.restart_count_after_fast_clock(edit self, now: Moment) {
  if @settled_until - now > longest_wait_for_clock { @settled_until = now.round_down(1m) }
}

// Settles the whole minutes before `now`, but stops at the end of an hour. Returns whether it has
// caught up.
pub fn State.settle_toward(edit self, map: SiteMap, now: Moment) -> Bool {
  // Whatever the clock says, settling never goes back, and only charges time that has passed.
  claim @settled_until >= old @settled_until
  claim before Ledger.charge(_, _, _, from, to) { old @settled_until <= from and to <= now }

  goal = now.round_down(1m)

  // A minute can't be judged again, since the reports and records that it had are gone.
  if goal <= @settled_until { return true }

  // Nothing happens while there are no reports.
  if @evidence.size() == 0 {
    @settled_until = goal
    return true
  }

  end_of_hour = @settled_until.round_down(1h) + 1h
  @charge_until(map, min(goal, end_of_hour))
  if @settled_until == end_of_hour { @review_reports(end_of_hour) }
  @settled_until == goal
}

// Each minute is charged on what's open during it and on the verdicts at its end, and a run of
// minutes that are alike in both is charged at once. Records don't change within an hour, so the
// witnesses are looked up only once.
fn State.charge_until(edit self, map: SiteMap, end: Moment) {
  require is_whole_minute(@settled_until) and is_whole_minute(end) and @settled_until <= end
  claim @settled_until == end
  claim before Ledger.charge(_, _, _, from, to) { old @settled_until <= from and to <= end }

  // Each minute that's charged has a report of "broken" for each obstacle that's taken as broken,
  // and no repair that credible witnesses have seen since.
  claim before Ledger.charge(_, charged_map, verdicts, from, to) {
    every minute: Moment {
      if from < minute <= to and is_whole_minute(minute) {
        are_chargeable((old self).testimonies(charged_map), verdicts, minute)
      }
    }
  }

  // Nothing opens or closes during the minutes that are charged at once.
  claim before Ledger.charge(_, charged_map, _, from, to) {
    identical(charged_map, map) and stays_as_open(map, from, to)
  }

  testimonies = @testimonies(map)
  while @settled_until < end {
    var until = @settled_until + 1m
    verdicts = verdicts_at(testimonies, until)
    open = map.open_places(@settled_until)
    while until < end
        and map.open_places(until) == open
        and verdicts_at(testimonies, until + 1m) == verdicts {
      invariant is_whole_minute(until) and @settled_until < until <= end

      until += 1m
    }

    @ledger.charge(map, verdicts, @settled_until, until)
    @settled_until = until
  }
}

// These are in the order of the map's obstacles.
fn State.testimonies(self, map: SiteMap) -> List<Testimony> {
  claim result.size == map.obstacles.size
    and every number, obstacle in map.obstacles { result[number] == @testimony_on(obstacle.name) }

  map.obstacles.map(obstacle => @testimony_on(obstacle.name))
}

fn verdicts_at(testimonies: [Testimony], now: Moment) -> List<Verdict> {
  claim are_chargeable(testimonies, result, now)

  testimonies.map(testimony => weighing.verdict_to_charge(testimony, now))
}

// Marks the senders' records, and forgets the reports that have expired.
fn State.review_reports(edit self, now: Moment) {
  // The witnesses who judge others are just those whose trust was 40 or more when the review began.
  claim before Evidence.judge(judged, credible, _) {
    every sender, _ in judged.reports {
      credible.has(sender) == ((old self).record_of(sender).trust() >= 40)
    }
  }

  var marks = List<(Sender, Mark)>()
  for obstacle in @evidence.all().keys() {
    var heard = @evidence_on(obstacle)
    credible = heard.reports.keys().filter(sender => @record_of(sender).trust() >= credible_trust)
    for sender, mark in heard.judge(Set.of(credible), now) { marks.push((sender, mark)) }
    heard.forget_expired(now)
    if heard.reports.is_empty() {
      @evidence.remove(obstacle)
    } else {
      @save(obstacle, heard, has_new_alarm: false, now)
    }
  }

  // These wait until now, so that the order of the obstacles doesn't decide who is credible.
  for (sender, mark) in marks {
    var record = @record_of(sender)
    record.add(mark)
    @records.put(sender, record)
  }
}

// ## Terms for the claims

spec fn State.reports_on(self, obstacle: Str) -> [Report] {
  if @evidence.get(obstacle) is some(heard) { heard.reports.values() } else { [] }
}

// Whether each obstacle has the same reports in the same order, from senders who have the same
// records but may have any other numbers.
pub spec fn State.differs_only_in_senders(self, other: State) -> Bool {
  every obstacle: Text {
    ours = @evidence_on(obstacle).reports.entry_list()
    theirs = other.evidence_on(obstacle).reports.entry_list()
    @evidence_on(obstacle).is_leftover == other.evidence_on(obstacle).is_leftover
      and ours.size == theirs.size
      and every at, entry in ours {
        entry.value == theirs[at].value and @record_of(entry.key) == other.record_of(theirs[at].key)
      }
  }
}

// A route from an entrance that has no stairs, and a report of working, under 24 hours old at
// `when`, for each elevator and ramp on it.
pub spec fn State.confirms_route(
  self,
  map: SiteMap,
  legs: [Leg],
  place: Int,
  when: Moment,
) -> Bool {
  routes.is_route(map, legs, place)
    and every leg in legs { @is_known_step_free(map, map.links[leg.link].way, when) }
}

spec fn State.is_known_step_free(self, map: SiteMap, way: Way, when: Moment) -> Bool {
  match way {
    :corridor => true
    :stairs => false
    :obstacle(number) =>
      number < map.obstacles.size and @has_recent_evidence(map.obstacles[number].name, when)
  }
}

spec fn State.has_recent_evidence(self, obstacle: Str, when: Moment) -> Bool {
  @evidence.get(obstacle) is some(heard)
    and heard.reports.values().any(report => weighing.shows_working(report, when))
}

// Whether each obstacle that's taken as broken has a report that says so, made by `now`, and hasn't
// been repaired.
spec fn are_chargeable(testimonies: [Testimony], verdicts: [Verdict], now: Moment) -> Bool {
  every number, testimony in testimonies {
    if verdicts.get(number) == :broken {
      testimony.witnesses.any(witness => weighing.shows_broken_by(witness.report, now))
        and weighing.is_unrepaired(testimony.witnesses, now)
    }
  }
}

spec fn stays_as_open(map: SiteMap, from: Moment, to: Moment) -> Bool {
  every minute: Moment {
    if from <= minute < to and is_whole_minute(minute) {
      every place in 0..map.places.size { map.is_open(place, minute) == map.is_open(place, from) }
    }
  }
}
