import ./map_file

const two_ramps = """
  entrance street 0
  office a 0
  office b 0
  ramp to-a street a
  ramp to-b street b
  """

// These are on both sides of the ends of a day, a month and a year, and of 1970.
const dates: List<Text> = [
  "0001-01-01", "1969-12-31", "1970-01-01", "2027-01-09", "2027-01-10", "2027-01-31", "2027-02-01",
  "2027-12-31", "2028-01-01", "9999-12-31",
]

fn date(number: Int) -> time.Date {
  time.Date.parse(dates[number]) else panic("it's a valid date")
}

test "a summary has each day from the first to the last, and no other" {
  map = map_file.parse(two_ramps)
  var ledger = Ledger()

  // Each day loses a different power of two, so a total says just which days it has.
  for number in 0..dates.size {
    midnight = time.parse("{dates[number]}T00:00:00+03:00") else panic("it's a valid time")
    ledger.charge(map, [:broken, :broken], midnight, midnight + 1m * (1 << number))
  }

  for first in 0..dates.size {
    for last in first..dates.size {
      expected = ((2 << last) - (1 << first)) * 60_000
      expect ledger.summary(date(first), date(last), none).total == 2 * expected
      for_b = ledger.summary(date(first), date(last), "b")
      expect for_b.by_office == Map.of_pairs([("b", expected)])
      expect for_b.by_obstacle == Map.of_pairs([("to-b", expected)])
    }
  }
}

test "the minutes on each side of Nairobi's midnight go to their own days" {
  map = map_file.parse(two_ramps)
  midnight = time.parse("2027-12-31T21:00:00Z") else panic("it's a valid time")
  var ledger = Ledger()
  ledger.charge(map, [:broken, :working], midnight - 1m, midnight)
  ledger.charge(map, [:working, :broken], midnight, midnight + 1m)
  expect ledger.days.all().keys() == [(date(7), "a"), (date(8), "b")]
}
