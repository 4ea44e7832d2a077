// Words the answers to questions. A listing is "OK n" followed by n lines.
import ./site_map { Obstacle, SiteMap }
import ./state { State }
import ./weighing

fn listing(heading: Str, lines: [Text]) -> Text {
  var reply = "OK {lines.size}{heading}"
  for line in lines { reply.add("\n{line}") }
  reply
}

pub fn obstacles(state: State, map: SiteMap, now: Moment) -> Text {
  listing("", map.obstacles.map(obstacle => describe(state, obstacle, now)))
}

pub fn status(state: State, obstacle: Obstacle, now: Moment) -> Text {
  "OK {describe(state, obstacle, now)}"
}

fn describe(state: State, obstacle: Obstacle, now: Moment) -> Text {
  witnesses = state.witnesses(obstacle.name)
  verdict = weighing.verdict(witnesses, now)
  reports = witnesses.map(witness => witness.report).filter(report => report.stands(now))
  working = reports.count(report => report.condition is :working)
  counts = "working={working} broken={reports.size - working}"
  "{obstacle.kind.name} {obstacle.name} {verdict.name} {counts}"
}
