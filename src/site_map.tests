import ./map_file

const places = "entrance door 0\noffice desk 0\n"

fn moment_at(nairobi_time: Str) -> Moment {
  time.parse("{nairobi_time}+03:00") else panic("that's a valid time")
}

// 5 March 2027 is a Friday.
test "a place opens at FROM, and is closed at TO" {
  map = map_file.parse("{places}hours fri 08:00-13:00 desk")
  expect map.open_places(moment_at("2027-03-05T07:59:59.999")) == [true, false]
  expect map.open_places(moment_at("2027-03-05T08:00:00")) == [true, true]
  expect map.open_places(moment_at("2027-03-05T12:59:59.999")) == [true, true]
  expect map.open_places(moment_at("2027-03-05T13:00:00")) == [true, false]
}

test "a holiday shuts just the places that have hours, even on a later line" {
  map = map_file.parse(
    "{places}closed 2027-03-05\nclosed 2027-03-06 door\nhours mon-sun 00:00-24:00 desk"
  )
  expect map.open_places(moment_at("2027-03-04T23:59:59")) == [true, true]
  expect map.open_places(moment_at("2027-03-05T00:00:00")) == [true, false]
  expect map.open_places(moment_at("2027-03-06T00:00:00")) == [false, true]
}

test "the next opening may be over a year away" {
  first = time.Date { year: 2027, month: 3, day: 1 }
  closed = List.filled_by(400, days => "closed {first.plus_days(days) else panic("it's near")}\n")
  map = map_file.parse("{places}hours wed 08:05-09:00 desk\n{closed.join("")}")
  expect map.next_opening(1, moment_at("2027-03-05T08:00:00")).write() == "2028-04-05T08:05"
}

const day_names: List<Text> = ["mon", "tue", "wed", "thu", "fri", "sat", "sun"]
const clock_times: List<Text> = ["00:00", "00:01", "02:59", "03:00", "13:30", "23:59", "24:00"]

type OneOfSeven = Int where 0 <= it < 7
type DayOfMarch = Int where 1 <= it <= 9

// Each pair is put in order, and a line whose times are the same is left out.
type Line =
  | hours(days: (OneOfSeven, OneOfSeven), times: (OneOfSeven, OneOfSeven))
  | closed(DayOfMarch)
  | holiday(DayOfMarch)

fn write(line: Line) -> Text {
  match line {
    :hours((a, b), (c, d)) => {
      if c == d { return "" }
      days: Text = if a == b {
        day_names[a]
      } else {
        "{day_names[min(a, b)]}-{day_names[max(a, b)]}"
      }

      "hours {days} {clock_times[min(c, d)]}-{clock_times[max(c, d)]} desk"
    }
    :closed(day) => "closed 2027-03-0{day} desk"
    :holiday(day) => "closed 2027-03-0{day}"
  }
}

// Goes by the words of the lines, and compares times as text.
fn plain_is_open(lines: [Text], date: time.Date, clock: Str) -> Bool {
  hours = lines.filter(line => line.starts_with("hours"))
  if lines.has("closed {date} desk") { return false }
  if hours.is_empty() { return true }
  not lines.has("closed {date}") and hours.any(line => {
    [_, days, times, _] = line.words().list() else panic("it has four words")
    first = day_names.find(days.first_bytes(3)) else panic("it's a day")
    last = day_names.find(days.last_bytes(3)) else panic("it's a day")
    first <= date.weekday() - 1 <= last and times.first_bytes(5) <= clock < times.last_bytes(5)
  })
}

// The days are taken last first, so the next opening is the last that was seen.
test "a place is open, and next opens, just when a plain reading of its lines says" (
  drawn: [Line],
) {
  lines = drawn.map(write)
  map = map_file.parse(places + lines.join("\n"))
  var next_opening: Text? = none
  for day in reverse 1..=16 {
    date = time.Date { year: 2027, month: 3, day }
    for clock in reverse clock_times[..6] {
      is_open = plain_is_open(lines, date, clock)
      moment = moment_at("{date}T{clock}:30")
      expect map.open_places(moment) == [true, is_open]
      if is_open { next_opening = "{date}T{clock}" }
      if next_opening is some(expected) { expect map.next_opening(1, moment).write() == expected }
    }
  }
}
