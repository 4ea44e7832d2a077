// The terms that the ledger's claims use, and the lemmas that prove them.
part of ledger

// Negative before that day begins in Nairobi, and 1,440 when it ends.
spec fn minutes_into(day: time.Date, moment: Moment) -> Int {
  moment.micros() / 60_000_000 + 180 - time.epoch_day(day) * 1_440
}

spec fn counts_once(before: Ledger, after: Ledger, from: Moment, to: Moment) -> Bool {
  every key: DayKey {
    identical(after.days.row(key), before.days.row(key))
      or takes_once(
        before.days.row(key),
        after.days.row(key),
        minutes_into(key.0, from),
        minutes_into(key.0, to),
      )
  }
}

spec fn takes_once(before: DayLoss?, after: DayLoss?, from: Int, to: Int) -> Bool {
  counted_until = before?.counted_until else 0
  minutes = before?.minutes else 0
  0 <= from < to <= 1_440
    and after is some(loss)
    and loss.minutes == minutes + max(0, to - max(from, counted_until))
    and loss.counted_until == max(to, counted_until)
}

spec fn is_broken(map: SiteMap, verdicts: [Verdict], name: Str) -> Bool {
  any number, obstacle in map.obstacles {
    obstacle.name == name and verdicts.get(number) == :broken
  }
}

spec fn Ledger.charged_ms(self, key: DayKey, obstacle: Str) -> Int {
  loss = @days.row(key) else return 0
  loss.charged_ms.get(obstacle) else 0
}

spec fn charges_only_broken(
  before: Ledger,
  after: Ledger,
  map: SiteMap,
  verdicts: [Verdict],
) -> Bool {
  every key: DayKey {
    every name: Text {
      after.charged_ms(key, name) == before.charged_ms(key, name) or is_broken(map, verdicts, name)
    }
  }
}

spec fn spares_closed_offices(before: Ledger, after: Ledger, map: SiteMap, when: Moment) -> Bool {
  every key: DayKey {
    identical(after.days.row(key), before.days.row(key))
      or any number, place in map.places { place.name == key.1 and map.is_open(number, when) }
  }
}

type Figure = total | office(Text) | obstacle(Text)

spec fn Summary.amount(self, figure: Figure) -> Int {
  match figure {
    :total => @total
    :office(name) => @by_office.get(name) else 0
    :obstacle(name) => @by_obstacle.get(name) else 0
  }
}

// What one office's record for one day adds to a figure.
spec fn amount_in(office: Str, loss: DayLoss, figure: Figure) -> Int {
  match figure {
    :total => loss.minutes * 60_000
    :office(name) => if name == office { loss.minutes * 60_000 } else { 0 }
    :obstacle(name) => loss.charged_ms.get(name) else 0
  }
}

spec fn sum_for(
  records: [(DayKey, DayLoss)],
  chosen: SpecMap<DayKey, DayLoss>,
  office: Str?,
  figure: Figure,
) -> Int {
  records.sum(record => share_of(record, chosen, office, figure))
}

spec fn share_of(
  record: (DayKey, DayLoss),
  chosen: SpecMap<DayKey, DayLoss>,
  office: Str?,
  figure: Figure,
) -> Int {
  (key, loss) = record
  is_wanted = chosen.has(key) and (office is none or office == key.1)
  if is_wanted { amount_in(key.1, loss, figure) } else { 0 }
}

proof fn one_more_record(
  days: store.Table<DayKey, DayLoss>,
  taken: SpecMap<DayKey, DayLoss>,
  key: DayKey,
  loss: DayLoss,
  office: Str?,
) {
  require not taken.has(key), identical(days.row(key), some(loss))
  claim every figure: Figure {
    sum_for(days.entries(), taken.with_entry(key, loss), office, figure)
      == sum_for(days.entries(), taken, office, figure)
        + if office is none or office == key.1 { amount_in(key.1, loss, figure) } else { 0 }
  }

  records = days.entries()
  more = taken.with_entry(key, loss)
  at = records.find_where(record => record.0 == key) else return
  prove every figure: Figure {
    sum_for(records, more, office, figure)
      == sum_for(records, taken, office, figure) + share_of(records[at], more, office, figure)
  } by {
    sum_differs_at(
      records,
      at,
      record => share_of(record, more, office, figure),
      record => share_of(record, taken, office, figure),
    )
  }
}

proof fn same_records(
  records: [(DayKey, DayLoss)],
  some_keys: SpecMap<DayKey, DayLoss>,
  other_keys: SpecMap<DayKey, DayLoss>,
  office: Str?,
) {
  require every key: DayKey { some_keys.has(key) == other_keys.has(key) }
  claim every figure: Figure {
    sum_for(records, some_keys, office, figure) == sum_for(records, other_keys, office, figure)
  }
}
