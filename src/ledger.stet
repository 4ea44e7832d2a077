// The hours of access that each office has lost, day by day. It holds names, and not the map's
// numbers, so that its history outlasts a change of map.
import time
import server/store
import ./blame
import ./losses { DayLoss, ms_per_minute }
import ./site_map { SiteMap }
import ./weighing { Verdict }

const nairobi_offset = 3h  // Kenya has no daylight saving time.

pub type Ledger { days: store.Table<(time.Date, Text), DayLoss> = store.Table() }

pub Ledger is store.Tables

pub fn Ledger.new() -> Ledger { Ledger {} }

// Records what's lost over some whole minutes of one day, during which these verdicts held.
pub fn Ledger.charge(edit self, map: SiteMap, verdicts: [Verdict], from: Moment, to: Moment) {
  require is_whole_minute(from) and is_whole_minute(to) and from < to

  // Only the records of the day that holds these minutes change, and each takes them just once.
  claim counts_once(old self, self, from, to)

  // Nothing is charged to an obstacle that isn't broken.
  claim charges_only_broken(old self, self, map, verdicts)

  day = time.date(from + nairobi_offset)
  midnight = day.start_of_day() - nairobi_offset
  for outage in blame.outages(map, verdicts) {
    invariant counts_once(old self, self, from, to)
    invariant charges_only_broken(old self, self, map, verdicts)

    obstacles = outage.obstacles.map(number => map.obstacles[number].name).sorted()
    prove every name in obstacles { is_broken(map, verdicts, name) }
    for place in outage.places {
      invariant counts_once(old self, self, from, to)
      invariant charges_only_broken(old self, self, map, verdicts)

      if map.places[place].kind is not :office { continue }
      key = (day, map.places[place].name)
      var loss = @days.get(key) else DayLoss()
      loss.add((from - midnight) / 1m, (to - midnight) / 1m, obstacles)
      @days.put(key, loss)
    }
  }
}

pub fn is_whole_minute(moment: Moment) -> Bool { moment.micros() % 1m.micros() == 0 }

// Lost time in milliseconds.
pub type Summary {
  pub readonly total: Int = 0,
  pub readonly by_office: Map<Text, Int> = Map(),
  pub readonly by_obstacle: Map<Text, Int> = Map(),
}
  // What the offices lost and what the obstacles are charged both add up to the total.
  claim @by_office.values().sum() == @total
  claim @by_obstacle.values().sum() == @total

// Both days are included. With no office, it covers them all.
pub fn Ledger.summary(self, first: time.Date, last: time.Date, office: Str?) -> Summary {
  var summary = Summary {}
  for row in @days.all().from(first).through(last) {
    (_, name) = row.key()
    if office is none or office == name { summary.add(name, row.value()) }
  }

  summary
}

fn Summary.add(edit self, office: Str, loss: DayLoss) {
  lost = loss.minutes * ms_per_minute
  @total += lost
  @by_office.get_or_insert(office, 0) += lost
  add_charges(edit @by_obstacle, loss.charged_ms)
}

fn add_charges(edit totals: Map<Text, Int>, charges: Map<Text, u32>) {
  claim totals.values().sum() == (old totals).values().sum() + charges.values().sum()

  entries = charges.entry_list()
  for at, entry in entries {
    invariant totals.values().sum() == (old totals).values().sum() + charges.values()[..at].sum()

    totals.get_or_insert(entry.key, 0) += entry.value
  }
}

// ## Terms for the claims

// Negative before that day begins in Nairobi, and 1,440 when it ends.
spec fn minutes_into(day: time.Date, moment: Moment) -> Int {
  moment.micros() / 60_000_000 + 180 - time.epoch_day(day) * 1_440
}

spec fn counts_once(before: Ledger, after: Ledger, from: Moment, to: Moment) -> Bool {
  every key: (time.Date, Text) {
    identical(after.days.row(key), before.days.row(key))
      or takes_once(
        before.days.row(key),
        after.days.row(key),
        minutes_into(key.0, from),
        minutes_into(key.0, to),
      )
  }
}

spec fn takes_once(before: DayLoss?, after: DayLoss?, from: Int, to: Int) -> Bool {
  counted_until = before?.counted_until else 0
  minutes = before?.minutes else 0
  0 <= from < to <= 1_440
    and after is some(loss)
    and loss.minutes == minutes + max(0, to - max(from, counted_until))
    and loss.counted_until == max(to, counted_until)
}

spec fn is_broken(map: SiteMap, verdicts: [Verdict], name: Str) -> Bool {
  any number, obstacle in map.obstacles {
    obstacle.name == name and verdicts.get(number) == :broken
  }
}

spec fn Ledger.charged_ms(self, key: (time.Date, Text), obstacle: Str) -> Int {
  loss = @days.row(key) else return 0
  loss.charged_ms.get(obstacle) else 0
}

spec fn charges_only_broken(
  before: Ledger,
  after: Ledger,
  map: SiteMap,
  verdicts: [Verdict],
) -> Bool {
  every key: (time.Date, Text) {
    every name: Text {
      after.charged_ms(key, name) == before.charged_ms(key, name) or is_broken(map, verdicts, name)
    }
  }
}
