// The hours of access that each office has lost, day by day. It holds names, and not the map's
// numbers, so that its history outlasts a change of map.
part ledger_terms

import time
import server/store
import ./blame
import ./losses { DayLoss, ms_per_minute }
import ./nairobi
import ./site_map { SiteMap }
import ./weighing { Verdict }

type DayKey = (time.Date, Text)  // a day in Nairobi, and an office

pub type Ledger { days: store.Table<(time.Date, Text), DayLoss> = store.Table() }

pub Ledger is store.Tables

pub fn Ledger.new() -> Ledger { Ledger {} }

// Records what's lost over some whole minutes of one day, during which these verdicts held and
// nothing opened or closed.
pub fn Ledger.charge(edit self, map: SiteMap, verdicts: [Verdict], from: Moment, to: Moment) {
  require is_whole_minute(from) and is_whole_minute(to) and from < to

  // Only the records of the day that holds these minutes change, and each takes them just once.
  claim counts_once(old self, self, from, to)

  // Nothing is charged to an obstacle that isn't broken.
  claim charges_only_broken(old self, self, map, verdicts)

  // An office that's closed loses nothing.
  claim spares_closed_offices(old self, self, map, from)

  day = time.date(from + nairobi.offset)
  midnight = day.start_of_day() - nairobi.offset
  for outage in blame.outages(map, verdicts, map.open_places(from)) {
    // Each outage keeps the first two claims true by itself.
    invariant counts_once(old self, self, from, to)
    invariant charges_only_broken(old self, self, map, verdicts)

    obstacles = outage.obstacles.map(number => map.obstacles[number].name).sorted()
    prove every name in obstacles { is_broken(map, verdicts, name) }
    for place in outage.places {
      if map.places[place].kind is not :office { continue }
      key = (day, map.places[place].name)
      var loss = @days.get(key) else DayLoss()
      loss.add((from - midnight) / 1m, (to - midnight) / 1m, obstacles)
      @days.put(key, loss)
    }
  }
}

pub fn is_whole_minute(moment: Moment) -> Bool { moment.micros() % 1m.micros() == 0 }

// Lost time in milliseconds.
pub type Summary {
  pub readonly total: Int = 0,
  pub readonly by_office: Map<Text, Int> = Map(),
  pub readonly by_obstacle: Map<Text, Int> = Map(),
}
  // What the offices lost and what the obstacles are charged both add up to the total.
  claim @by_office.values().sum() == @total
  claim @by_obstacle.values().sum() == @total

// Both days are included. With no office, it covers them all.
pub fn Ledger.summary(self, first: time.Date, last: time.Date, office: Str?) -> Summary {
  // Every figure takes each record of the period once, and no other record.
  claim every figure: Figure {
    result.amount(figure)
      == sum_for(@days.entries(), @period(first, last).plan.rows, office, figure)
  }

  var summary = Summary {}
  rows = @period(first, last)
  spec period = rows.plan.rows
  spec var taken = SpecMap<DayKey, DayLoss>()
  for row in rows {
    invariant every key: DayKey {
      taken.has(key) == (period.has(key) and not _rest.rows_left().has(key))
    }

    invariant every figure: Figure {
      summary.amount(figure) == sum_for(@days.entries(), taken, office, figure)
    }

    key = row.key()
    loss = row.value()
    prove not taken.has(key) and identical(@days.row(key), some(loss))
    proof one_more_record(@days, taken, key, loss, office)
    spec taken = taken.with_entry(key, loss)
    if office is none or office == key.1 { summary.add(key.1, loss) }
  }

  proof same_records(@days.entries(), taken, period, office)

  summary
}

// Which days this gives is only tested, since the prover doesn't know how the store orders dates.
fn Ledger.period(self, first: time.Date, last: time.Date) -> store.Iter<DayKey, DayLoss> {
  @days.all().from(first).through(last)
}

fn Summary.add(edit self, office: Str, loss: DayLoss) {
  claim every figure: Figure {
    @amount(figure) == (old self).amount(figure) + amount_in(office, loss, figure)
  }

  lost = loss.minutes * ms_per_minute
  @total += lost
  @by_office.get_or_insert(office, 0) += lost
  add_charges(edit @by_obstacle, loss.charged_ms)
}

fn add_charges(edit totals: Map<Text, Int>, charges: Map<Text, u32>) {
  claim totals.values().sum() == (old totals).values().sum() + charges.values().sum()
  claim every name: Text {
    (totals.get(name) else 0) == ((old totals).get(name) else 0) + (charges.get(name) else 0)
  }

  entries = charges.entry_list()
  for at, entry in entries {
    invariant totals.values().sum() == (old totals).values().sum() + charges.values()[..at].sum()
    invariant every name: Text {
      (totals.get(name) else 0)
        == ((old totals).get(name) else 0)
          + if entries[..at].any(done => done.key == name) { charges.get(name) else 0 } else { 0 }
    }

    totals.get_or_insert(entry.key, 0) += entry.value
  }
}
