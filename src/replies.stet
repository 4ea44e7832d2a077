// Words the answers to questions. A listing is "OK n" followed by n lines.
import ./access { Access, Survey }
import ./blame
import ./ledger { Summary }
import ./nairobi
import ./needs { Sightings }
import ./protocol { Query }
import ./routes { Leg }
import ./senders { Sender }
import ./site_map { Obstacle, Place, SiteMap }
import ./state { State }
import ./weighing { Testimony, Verdict }

pub fn to_query(state: State, map: SiteMap, query: Query, now: Moment) -> Text {
  match query {
    :obstacles => obstacles(state, map, now)
    :status(obstacle) => status(state, map.obstacles[obstacle], now)
    :needed(member) => needed(state, map, member, now)
    :offices(ahead) => offices(state, map, now, ahead else now)
    :route(place, ahead) => route(state, map, place, now, ahead else now)
    :record(sender) => record(state, sender)
    :lost(first, last, office) =>
      lost(state.ledger.summary(first, last, office.map(it => map.places[it].name[..])))
  }
}

fn listing(heading: Str, lines: [Text]) -> Text {
  claim result.bytes == "OK {lines.size}{heading}".bytes + lines.flat_map(line => "\n{line}".bytes)

  var reply = "OK {lines.size}{heading}"
  for line in lines { reply.add("\n{line}") }
  reply
}

pub fn obstacles(state: State, map: SiteMap, now: Moment) -> Text {
  listing("", map.obstacles.map(obstacle => describe(state, obstacle, now)))
}

pub fn status(state: State, obstacle: Obstacle, now: Moment) -> Text {
  "OK {describe(state, obstacle, now)}"
}

fn describe(state: State, obstacle: Obstacle, now: Moment) -> Text {
  describe_testimony(obstacle, state.testimony_on(obstacle.name), now)
}

fn describe_testimony(obstacle: Obstacle, testimony: Testimony, now: Moment) -> Text {
  verdict = weighing.verdict(testimony, now)
  reports = testimony.witnesses.map(witness => witness.report).filter(report => report.stands(now))
  working = reports.count(report => report.condition is :working)
  counts = "working={working} broken={reports.size - working}"
  "{describe_verdict(obstacle, verdict)} {counts}"
}

pub fn needed(state: State, map: SiteMap, member: Sender?, now: Moment) -> Text {
  // Without a PHONE, the reply has a line for every obstacle that's disputed or unknown.
  claim any listing(heading, lines) returned reply {
    reply == result and heading == "" and every obstacle in map.obstacles {
      if member is none and needs.is_in_doubt(state.testimony_on(obstacle.name), now) {
        lines.any(line => starts_with_obstacle(line, obstacle))
      }
    }
  }

  all = map.obstacles.map(obstacle => needs.sightings_of(state, obstacle, member))
  listing("", describe_needs(all, now))
}

fn describe_needs(all: [Sightings], now: Moment) -> List<Text> {
  claim every sightings in all {
    if sightings.own is none and needs.is_in_doubt(sightings.testimony, now) {
      result.any(line => starts_with_obstacle(line, sightings.obstacle))
    }
  }

  needs.find(all, now).map(sightings => describe_need(sightings, now))
}

fn describe_need(sightings: Sightings, now: Moment) -> Text {
  claim starts_with_obstacle(result, sightings.obstacle)

  seen = sightings.last_seen(now).map(minute => nairobi.local_time(minute).write()) else "none"
  "{describe_testimony(sightings.obstacle, sightings.testimony, now)} seen={seen}"
}

pub fn offices(state: State, map: SiteMap, now: Moment, when: Moment) -> Text {
  // The reply has a line for each office, which says "reachable" only if it has a confirmed route.
  claim any listing(heading, lines) returned reply {
    reply == result
      and heading == ""
      and lines.size == map.places.count(place => place.kind is :office)
      and every line in lines { is_true_of_an_office(line, state, map, when) }
  }

  survey = state.survey(map, now, when)
  lines = describe_offices(survey, when)

  listing("", lines)
}

fn describe_offices(survey: Survey, when: Moment) -> List<Text> {
  claim result.size == survey.map.places.count(place => place.kind is :office)
  claim every line in result { follows_survey(line, survey) }

  var lines = List<Text>()
  for number, place in survey.map.places {
    if place.kind is :office {
      access = survey.access(number)
      opens = describe_opening(survey.map, number, access, when)
      lines.push("{place.name} {access.name} floor={place.floor}{opens}")
    }
  }

  lines
}

// What's added to the line of a place that's closed.
fn describe_opening(map: SiteMap, place: Size, access: Access, when: Moment) -> Text {
  if access is :closed { " opens={map.next_opening(place, when).write()}" } else { "" }
}

pub fn route(state: State, map: SiteMap, place: Size, now: Moment, when: Moment) -> Text {
  // The heading says "reachable" only if the lines below it give a confirmed route, leg by leg.
  claim any listing(heading, lines) returned reply {
    reply == result
      and if heading == " reachable" {
        any legs: List<Leg> {
          state.confirms_route(map, legs, place, when) and give_confirmed_legs(lines, map, legs)
        }
      } else {
        heading == " unconfirmed"
          or heading == " cut_off"
          or heading == " stairs_only"
          or heading == " locked_out"
          or heading.starts_with(" closed opens=")
      }
  }

  // Confirmed or not, a route has no place on it that's closed at that time.
  claim any listing(heading, lines) returned reply {
    reply == result
      and (heading == " cut_off"
        or any legs: List<Leg> { name_open_places(lines, map, legs, when) })
      and if heading == " reachable" or heading == " unconfirmed" { map.is_open(place, when) }
  }

  survey = state.survey(map, now, when)
  access = survey.access(place)
  lines = if access is :cut_off {
    describe_outage(survey, place)
  } else {
    legs = survey.route_to(place)
    described = legs.map(leg => describe_leg(map, survey.verdicts, leg))
    prove if access is :reachable { state.confirms_route(map, legs, place, when) }
    prove if access is :reachable { give_confirmed_legs(described, map, legs) }
    prove name_open_places(described, map, legs, when)
    described
  }

  listing(" {access.name}{describe_opening(map, place, access, when)}", lines)
}

fn describe_outage(survey: Survey, place: Size) -> List<Text> {
  outages = blame.outages(survey.map, survey.verdicts, survey.open)
  outage = outages.first_where(each => each.places.has(place)) else panic("the place is cut off")
  numbers = outage.obstacles.keys().sorted()
  numbers.map(number => describe_verdict(survey.map.obstacles[number], survey.verdicts[number]))
}

fn describe_leg(map: SiteMap, verdicts: [Verdict], leg: Leg) -> Text {
  claim if routes.is_confirmed(map.links[leg.link].way, verdicts) {
    gives_confirmed_leg(result, map, leg)
  }

  claim names_ends(result, map, leg)

  way: Text = match map.links[leg.link].way {
    :corridor => "corridor"
    :stairs => panic("no route takes the stairs")
    :obstacle(number) => describe_verdict(map.obstacles[number], verdicts[number])
  }

  "{map.places[leg.from].name} to {map.places[leg.to].name} by {way}"
}

fn describe_verdict(obstacle: Obstacle, verdict: Verdict) -> Text {
  "{obstacle.kind.name} {obstacle.name} {verdict.name}"
}

pub fn record(state: State, sender: Sender) -> Text {
  marks = state.record_of(sender)
  "OK trust={marks.trust()} upheld={marks.count(:upheld)} contradicted={marks.count(:contradicted)}"
}

pub fn lost(summary: Summary) -> Text {
  lines = ranking("office", summary.by_office) + ranking("obstacle", summary.by_obstacle)
  listing(" hours={hours(summary.total)}", lines)
}

// The worst come first.
fn ranking(label: Str, lost_ms: Map<Text, Int>) -> List<Text> {
  entries = lost_ms.entry_list().sorted_by(entry => (-entry.value, entry.key[..]))
  entries.map(entry => "{label} {entry.key} hours={hours(entry.value)}")
}

type Hours = Decimal(2)

fn hours(ms: Int) -> Hours {
  Hours.from_ratio(ms, 1h.ms(), :half_even) else panic("there are fewer hundredths than ms")
}

// ## Terms for the claims

spec data Route { legs: List<Leg> }

spec fn has_confirmed_route(state: State, map: SiteMap, place: Int, when: Moment) -> Bool {
  any found: Route { state.confirms_route(map, found.legs, place, when) }
}

spec fn is_true_of_an_office(line: Str, state: State, map: SiteMap, when: Moment) -> Bool {
  any number, place in map.places {
    is_office_line(line, place, has_confirmed_route(state, map, number, when))
  }
}

spec fn follows_survey(line: Str, survey: Survey) -> Bool {
  any number, place in survey.map.places {
    is_office_line(line, place, survey.is_reachable(number))
  }
}

// Whether it's a line that OFFICES may give for this place.
spec fn is_office_line(line: Str, place: Place, may_be_reachable: Bool) -> Bool {
  place.kind is :office
    and ((may_be_reachable and line == "{place.name} reachable floor={place.floor}")
      or line == "{place.name} unconfirmed floor={place.floor}"
      or line == "{place.name} cut_off floor={place.floor}"
      or line == "{place.name} locked_out floor={place.floor}"
      or line.starts_with("{place.name} closed floor={place.floor} opens=")
      or line == "{place.name} stairs_only floor={place.floor}")
}

spec fn starts_with_obstacle(line: Str, obstacle: Obstacle) -> Bool {
  line.starts_with("{obstacle.kind.name} {obstacle.name} ")
}

spec fn name_open_places(lines: [Text], map: SiteMap, legs: [Leg], when: Moment) -> Bool {
  lines.size == legs.size and every at, leg in legs {
    names_ends(lines[at], map, leg) and map.is_open(leg.from, when) and map.is_open(leg.to, when)
  }
}

spec fn names_ends(line: Str, map: SiteMap, leg: Leg) -> Bool {
  from = map.places.get(leg.from) else return false
  to = map.places.get(leg.to) else return false
  line.starts_with("{from.name} to {to.name} by ")
}

spec fn give_confirmed_legs(lines: [Text], map: SiteMap, legs: [Leg]) -> Bool {
  lines.size == legs.size and every at, leg in legs { gives_confirmed_leg(lines[at], map, leg) }
}

// Whether it's the line for this leg, by a corridor or by an obstacle that's working.
spec fn gives_confirmed_leg(line: Str, map: SiteMap, leg: Leg) -> Bool {
  from = map.places.get(leg.from) else return false
  to = map.places.get(leg.to) else return false
  link = map.links.get(leg.link) else return false
  match link.way {
    :corridor => line == "{from.name} to {to.name} by corridor"
    :stairs => false
    :obstacle(number) => map.obstacles.get(number) is some(obstacle)
      and line == "{from.name} to {to.name} by {obstacle.kind.name} {obstacle.name} working"
  }
}
