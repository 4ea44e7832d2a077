import ./map_file

const words: List<Text> = [
  "AUTH", "REPORT", "STATUS", "OBSTACLES", "NEEDED", "OFFICES", "ROUTE", "RECORD", "LOST",
  "gateway", "group", "0712000001", "+", "slope", "desk", "broken", "clear", "0000-01-01",
  "9999-12-31", "1970-01-01T00:00:00Z", "0000-01-01T00:00:00+23:59", "mteremko-ü",
  "1970-01-02T08:00", "0000-01-01T00:00",
]

type Word = known(u8) | junk(List<u8>)

test "any line is parsed or refused, without a panic" (drawn: [Word]) {
  map = map_file.parse("entrance door 0\noffice desk 0\nramp slope door desk")
  var line = List<u8>()
  for word in drawn {
    match word {
      :known(number) => line.extend(words[Int(number) % words.size])
      :junk(bytes) => line.extend(bytes)
    }

    line.push(' ')
  }

  _ = parse(line, map, Moment.epoch()) catch _ { return }
}

fn parse_on_friday(line: Str) -> Request {
  now = time.parse("2027-03-05T18:00:00+03:00") else panic("it's a valid time")
  parse(line, map_file.parse("entrance door 0"), now)
}

test "WHEN is later than now, by 30 days at most" {
  when = each("2027-03-05T18:01", "2027-03-06t00:00", "2027-04-04T18:00")
  moment = time.parse("{when.upper_ascii()}:00+03:00") else panic("it's a valid time")
  expect parse_on_friday("OFFICES {when}") == :query(:offices(moment))
  expect parse_on_friday("ROUTE door {when}") == :query(:route(0, moment))
}

test "any other WHEN is refused" {
  when = each(
    "2027-03-05T17:59",
    "2027-03-05T18:00",
    "2027-04-04T18:01",
    "9999-12-31T23:59",
    "2027-03-08",
    "2027-03-08T24:00",
    "2027-03-08T08:60",
    "2027-03-32T08:00",
    "2027-03-08T8:00",
    "2027-03-08_08:00",
    "2027-03-08T08:00:00",
    "2027-03-08T08:00Z",
    "2027-03-08T08:00:00+03:00",
    "tomorrow",
  )
  expect parse_on_friday("OFFICES {when}") fails Refusal.bad_time
  expect parse_on_friday("ROUTE door {when}") fails Refusal.bad_time
}

expect parse_on_friday("ROUTE") fails Refusal.bad_arguments
expect parse_on_friday("ROUTE door 2027-03-08 08:00") fails Refusal.bad_arguments
expect parse_on_friday("OFFICES 2027-03-08 08:00") fails Refusal.bad_arguments
