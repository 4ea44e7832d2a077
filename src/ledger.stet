// The hours of access that each office has lost, day by day. It holds names, and not the map's
// numbers, so that its history outlasts a change of map.
import time
import server/store
import ./blame
import ./losses { DayLoss, ms_per_minute }
import ./site_map { SiteMap }
import ./weighing { Verdict }

const nairobi_offset = 3h  // Kenya has no daylight saving time.

pub type Ledger { days: store.Table<(time.Date, Text), DayLoss> = store.Table() }

pub Ledger is store.Tables

pub fn Ledger.new() -> Ledger { Ledger {} }

// Records what's lost over some whole minutes of one day, during which these verdicts held.
pub fn Ledger.charge(edit self, map: SiteMap, verdicts: [Verdict], from: Moment, to: Moment) {
  // Nothing is charged to an obstacle that isn't broken.
  claim charges_only_broken(old self, self, map, verdicts)

  day = time.date(from + nairobi_offset)
  midnight = day.start_of_day() - nairobi_offset
  for outage in blame.outages(map, verdicts) {
    invariant charges_only_broken(old self, self, map, verdicts)

    obstacles = outage.obstacles.map(number => map.obstacles[number].name).sorted()
    prove every name in obstacles { is_broken(map, verdicts, name) }
    for place in outage.places {
      invariant charges_only_broken(old self, self, map, verdicts)

      if map.places[place].kind is not :office { continue }
      key = (day, map.places[place].name)
      var loss = @days.get(key) else DayLoss()
      loss.add((from - midnight) / 1m, (to - midnight) / 1m, obstacles)
      @days.put(key, loss)
    }
  }
}

// Lost time in milliseconds.
pub type Summary {
  pub readonly total: Int = 0,
  pub readonly by_office: Map<Text, Int> = Map(),
  pub readonly by_obstacle: Map<Text, Int> = Map(),
}
  // What the offices lost and what the obstacles are charged both add up to the total.
  claim @by_office.values().sum() == @total
  claim @by_obstacle.values().sum() == @total

// Both days are included. With no office, it covers them all.
pub fn Ledger.summary(self, first: time.Date, last: time.Date, office: Str?) -> Summary {
  var summary = Summary {}
  for row in @days.all().from(first).through(last) {
    (_, name) = row.key()
    if office is none or office == name { summary.add(name, row.value()) }
  }

  summary
}

fn Summary.add(edit self, office: Str, loss: DayLoss) {
  lost = loss.minutes * ms_per_minute
  @total += lost
  @by_office.get_or_insert(office, 0) += lost
  add_charges(edit @by_obstacle, loss.charged_ms)
}

fn add_charges(edit totals: Map<Text, Int>, charges: Map<Text, u32>) {
  claim totals.values().sum() == (old totals).values().sum() + charges.values().sum()

  entries = charges.entry_list()
  for at, entry in entries {
    invariant totals.values().sum() == (old totals).values().sum() + charges.values()[..at].sum()

    totals.get_or_insert(entry.key, 0) += entry.value
  }
}

// ## Terms for the claims

spec fn is_broken(map: SiteMap, verdicts: [Verdict], name: Str) -> Bool {
  any number, obstacle in map.obstacles {
    obstacle.name == name and verdicts.get(number) == :broken
  }
}

spec fn Ledger.charged_ms(self, key: (time.Date, Text), obstacle: Str) -> Int {
  loss = @days.row(key) else return 0
  loss.charged_ms.get(obstacle) else 0
}

spec fn charges_only_broken(
  before: Ledger,
  after: Ledger,
  map: SiteMap,
  verdicts: [Verdict],
) -> Bool {
  every key: (time.Date, Text) {
    every name: Text {
      after.charged_ms(key, name) == before.charged_ms(key, name) or is_broken(map, verdicts, name)
    }
  }
}
