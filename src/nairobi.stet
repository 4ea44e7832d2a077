// Dates and times as they're read in Nairobi.
import time

pub const offset = 3h  // Kenya has no daylight saving time.

pub const minutes_per_day = 24 * 60

pub type MinuteOfDay = Int where 0 <= it <= minutes_per_day
pub type Weekday = Int where 0 <= it < 7  // Monday is 0.

// Days are numbered from 1 January 1970.
pub data LocalTime { day: Int, minute: MinuteOfDay }

// Returns the minute that holds this moment.
pub fn local_time(moment: Moment) -> LocalTime {
  minutes = (moment.micros() + offset.micros()).floor_div(1m.micros())
  LocalTime { day: minutes.floor_div(minutes_per_day), minute: minutes.floor_mod(minutes_per_day) }
}

pub fn LocalTime.weekday(self) -> Weekday { (@day + 3).floor_mod(7) }  // Day 0 was a Thursday.

// As in 2027-03-08T08:00.
pub fn LocalTime.write(self) -> Text {
  date = time.Date.from_day_number(@day)
  "{date}T{(@minute / 60).zero_pad(2)}:{(@minute % 60).zero_pad(2)}"
}

// Reads what `write` writes, in either case.
pub fn parse_moment(text: Str) -> Moment? {
  if text.size != "2027-03-08T08:00".size { return none }
  time.parse("{text}:00Z").map(as_if_utc => as_if_utc - offset)
}

// Reads HH:MM, from 00:00 to 24:00.
pub fn parse_minute(text: Str) -> MinuteOfDay? {
  if text == "24:00" { return minutes_per_day }
  if text.size != "HH:MM".size { return none }
  clock = try time.TimeOfDay.parse(text)
  clock.hour * 60 + clock.minute
}
