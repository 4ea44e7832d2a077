// Words the answers to questions. A listing is "OK n" followed by n lines.
import ./blame
import ./ledger { Summary }
import ./routes { Leg }
import ./senders { Sender }
import ./site_map { Obstacle, SiteMap }
import ./state { State }
import ./weighing { Verdict }

fn listing(heading: Str, lines: [Text]) -> Text {
  var reply = "OK {lines.size}{heading}"
  for line in lines { reply.add("\n{line}") }
  reply
}

pub fn obstacles(state: State, map: SiteMap, now: Moment) -> Text {
  listing("", map.obstacles.map(obstacle => describe(state, obstacle, now)))
}

pub fn status(state: State, obstacle: Obstacle, now: Moment) -> Text {
  "OK {describe(state, obstacle, now)}"
}

fn describe(state: State, obstacle: Obstacle, now: Moment) -> Text {
  witnesses = state.witnesses(obstacle.name)
  verdict = weighing.verdict(witnesses, now)
  reports = witnesses.map(witness => witness.report).filter(report => report.stands(now))
  working = reports.count(report => report.condition is :working)
  counts = "working={working} broken={reports.size - working}"
  "{describe_verdict(obstacle, verdict)} {counts}"
}

pub fn offices(state: State, map: SiteMap, now: Moment) -> Text {
  survey = state.survey(map, now)
  var lines = List<Text>()
  for number, place in map.places {
    if place.kind is :office {
      lines.push("{place.name} {survey.access(number).name} floor={place.floor}")
    }
  }

  listing("", lines)
}

pub fn route(state: State, map: SiteMap, place: Size, now: Moment) -> Text {
  survey = state.survey(map, now)
  access = survey.access(place)
  lines = if access is :cut_off {
    describe_outage(map, survey.verdicts, place)
  } else {
    survey.route_to(place).map(leg => describe_leg(map, survey.verdicts, leg))
  }

  listing(" {access.name}", lines)
}

fn describe_outage(map: SiteMap, verdicts: [Verdict], place: Size) -> List<Text> {
  outages = blame.outages(map, verdicts)
  outage = outages.first_where(each => each.places.has(place)) else panic("the place is cut off")
  numbers = outage.obstacles.keys().sorted()
  numbers.map(number => describe_verdict(map.obstacles[number], verdicts[number]))
}

fn describe_leg(map: SiteMap, verdicts: [Verdict], leg: Leg) -> Text {
  way: Text = match map.links[leg.link].way {
    :corridor => "corridor"
    :stairs => panic("no route takes the stairs")
    :obstacle(number) => describe_verdict(map.obstacles[number], verdicts[number])
  }

  "{map.places[leg.from].name} to {map.places[leg.to].name} by {way}"
}

fn describe_verdict(obstacle: Obstacle, verdict: Verdict) -> Text {
  "{obstacle.kind.name} {obstacle.name} {verdict.name}"
}

pub fn record(state: State, sender: Sender) -> Text {
  marks = state.record_of(sender)
  "OK trust={marks.trust()} upheld={marks.count(:upheld)} contradicted={marks.count(:contradicted)}"
}

pub fn lost(summary: Summary) -> Text {
  lines = ranking("office", summary.by_office) + ranking("obstacle", summary.by_obstacle)
  listing(" hours={hours(summary.total)}", lines)
}

// The worst come first.
fn ranking(label: Str, lost_ms: Map<Text, Int>) -> List<Text> {
  entries = lost_ms.entry_list().sorted_by(entry => (-entry.value, entry.key[..]))
  entries.map(entry => "{label} {entry.key} hours={hours(entry.value)}")
}

type Hours = Decimal(2)

fn hours(ms: Int) -> Hours {
  Hours.from_ratio(ms, 1h.ms(), :half_even) else panic("there are fewer hundredths than ms")
}
