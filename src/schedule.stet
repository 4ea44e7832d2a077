// When one place is open. Days are numbered as a LocalTime's are.
import ./nairobi { LocalTime, MinuteOfDay, Weekday }

// On each day from the first to the last, a place opens at `from`, and is closed at `to`.
pub data Hours { first_day: Weekday, last_day: Weekday, from: MinuteOfDay, to: MinuteOfDay }
  where first_day <= last_day and from < to

// A place with no hours is open at all hours, and on holidays too.
pub data Schedule { hours: List<Hours> = [], closed_days: Set<Int> = Set() }

pub fn Schedule.is_open(self, holidays: Set<Int>, at: LocalTime) -> Bool {
  if @is_shut_all_day(holidays, at.day) { return false }
  @hours.is_empty()
    or @hours.any(hours => hours.are_kept_on(at) and hours.from <= at.minute < hours.to)
}

// Returns the first minute, from `start` on, in which the place is open. There is one, since its
// hours come round each week and only so many days are closed.
pub fn Schedule.next_opening(self, holidays: Set<Int>, start: LocalTime) -> LocalTime {
  var at = start
  loop {
    if not @is_shut_all_day(holidays, at.day) and @next_minute_today(at) is some(minute) {
      return LocalTime { day: at.day, minute }
    }

    at = LocalTime { day: at.day + 1, minute: 0 }
  }
}

fn Schedule.next_minute_today(self, start: LocalTime) -> MinuteOfDay? {
  if @hours.is_empty() { return start.minute }
  left = @hours.filter(hours => hours.are_kept_on(start) and start.minute < hours.to)
  max(try left.map(hours => hours.from).min(), start.minute)
}

fn Schedule.is_shut_all_day(self, holidays: Set<Int>, day: Int) -> Bool {
  (not @hours.is_empty() and holidays.has(day)) or @closed_days.has(day)
}

fn Hours.are_kept_on(self, at: LocalTime) -> Bool { @first_day <= at.weekday() <= @last_day }
