// Reads the map from its file. README.md gives the format.
import time
import ./nairobi { Weekday }
import ./schedule { Hours }
import ./site_map { ObstacleKind, PlaceKind, SiteMap }

// These keep the work for one request or one minute small.
pub const max_places = 10_000
pub const max_links = 20_000
pub const max_obstacles = 1_000
pub const max_name_size = 64

const name_characters = ascii_set_where(c => c is 'a'..='z' | '0'..='9' | '-' | '_' | '.' | '/')

const day_names: List<Text> = ["mon", "tue", "wed", "thu", "fri", "sat", "sun"]

pub table Problem | explanation: Str {
  unknown_line    | "this isn't a line that a map can have, or it has the wrong number of words"
  bad_name        | "a name has up to 64 lower-case letters, digits and the characters - _ . /"
  name_taken      | "this name is already in use"
  bad_floor       | "a floor is a whole number"
  unknown_place   | "a place has to be listed before a line that names it"
  repeated_place  | "a line can't name a place twice"
  changes_floor   | "a corridor has to stay on one floor"
  bad_days        | "days are one of mon tue wed thu fri sat sun, or a forward range like mon-fri"
  bad_times       | "times are like 08:00-17:00, and the second is later, up to 24:00"
  bad_date        | "a day is a date like 2027-03-10"
  too_large       | "a map can have 10,000 places and 20,000 links, of which 1,000 are obstacles"
  no_entrance     | "the map has no entrance"
}

// A problem with the map as a whole has no line.
pub data BadMap { line_number: Int?, problem: Problem }

pub BadMap is Shown {
  fn text(self) -> LogLine {
    line_number = @line_number else return "{@problem.explanation}"
    "line {line_number} of the map: {@problem.explanation}"
  }
}

pub fn parse(text: Str) -> SiteMap fails BadMap {
  claim if succeeds { result.has_entrance() }

  var map = SiteMap()
  for index, line in text.lines() {
    (content, _) = line.cut('#')
    add_line(edit map, content.words().list()) catch problem {
      fail BadMap { line_number: index + 1, problem }
    }
  }

  if not map.has_entrance() { fail BadMap { line_number: none, problem: :no_entrance } }
  map
}

fn add_line(edit map: SiteMap, words: [Str]) fails Problem {
  match words {
    [] => {}
    ["entrance", name, floor] => add_place(edit map, name, :entrance, floor)
    ["office", name, floor] => add_place(edit map, name, :office, floor)
    ["place", name, floor] => add_place(edit map, name, :other, floor)
    ["corridor", _, _, ..] => add_corridor(edit map, words[1..])
    ["stairs", _, _, ..] => map.add_link(:stairs, find_places(map, words[1..]))
    ["ramp", name, _, _] => add_obstacle(edit map, name, :ramp, words[2..])
    ["elevator", name, _, _, ..] => add_obstacle(edit map, name, :elevator, words[2..])
    ["hours", days, times, _, ..] =>
      map.add_hours(parse_hours(days, times), find_places(map, words[3..]))
    ["closed", day] => map.add_holiday(parse_date(day))
    ["closed", day, _, ..] => map.add_closed_day(parse_date(day), find_places(map, words[2..]))
    else => fail Problem.unknown_line
  }

  if map.places.size > max_places or map.links.size > max_links { fail Problem.too_large }
  if map.obstacles.size > max_obstacles { fail Problem.too_large }
}

fn add_place(edit map: SiteMap, name: Str, kind: PlaceKind, floor: Str) {
  check_new_name(map, name)
  map.add_place(name, kind, floor.to_int() else fail Problem.bad_floor)
}

// A corridor needs no reports, so one that hid a change of floor would send someone to stairs.
fn add_corridor(edit map: SiteMap, names: [Str]) {
  places = find_places(map, names)
  floor = map.places[places[0]].floor
  if places.any(place => map.places[place].floor != floor) { fail Problem.changes_floor }
  map.add_link(:corridor, places)
}

fn add_obstacle(edit map: SiteMap, name: Str, kind: ObstacleKind, place_names: [Str]) {
  check_new_name(map, name)
  map.add_obstacle(name, kind, find_places(map, place_names))
}

fn parse_hours(days: Str, times: Str) -> Hours {
  (first_day, last_day) = parse_days(days) else fail Problem.bad_days
  (opens, closes) = times.cut('-')
  from = nairobi.parse_minute(opens) else fail Problem.bad_times
  to = nairobi.parse_minute(closes else fail Problem.bad_times) else fail Problem.bad_times
  if to <= from { fail Problem.bad_times }
  Hours { first_day, last_day, from, to }
}

fn parse_days(days: Str) -> (Weekday, Weekday)? {
  (first_name, last_name) = days.cut('-')
  first = try day_names.find(first_name)
  last = try day_names.find(last_name else return (first, first))
  if first < last { (first, last) } else { none }
}

fn parse_date(day: Str) -> time.Date { time.Date.parse(day) else fail Problem.bad_date }

fn check_new_name(map: SiteMap, name: Str) {
  if name.size > max_name_size or not name.bytes.all(byte => name_characters.has(byte)) {
    fail Problem.bad_name
  }

  if map.find_place(name) is not none or map.find_obstacle(name) is not none {
    fail Problem.name_taken
  }
}

fn find_places(map: SiteMap, names: [Str]) -> List<Size> {
  var places = Set<Size>()
  for name in names {
    place = map.find_place(name) else fail Problem.unknown_place
    if not places.add(place) { fail Problem.repeated_place }
  }

  places.keys()
}
