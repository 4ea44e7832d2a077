// The map of entrances, corridors and floors. It's read at startup, and doesn't change after that.
// Places, links and obstacles are numbered by their positions in its lists.
import time
import ./nairobi { LocalTime }
import ./schedule { Hours, Schedule }

pub type PlaceKind = entrance | office | other
pub type ObstacleKind = elevator | ramp

pub data Place {
  name: Text,
  kind: PlaceKind,
  floor: Int,
  links: List<Size> = [],
  schedule: Schedule = Schedule {},
}

pub data Obstacle { name: Text, kind: ObstacleKind }

pub type Way = corridor | stairs | obstacle(Size)

// A link leads from any of its places to any other.
pub data Link { way: Way, places: List<Size> }

pub type SiteMap {
  pub readonly places: List<Place> = [],
  pub readonly links: List<Link> = [],
  pub readonly obstacles: List<Obstacle> = [],
  holidays: Set<Int> = Set(),
  place_numbers: Map<Text, Size> = Map(),
  obstacle_numbers: Map<Text, Size> = Map(),
}
  // A place lists only links that lead to it.
  claim every number, place in @places {
    every link in place.links { link < @links.size and @links[link].places.has(number) }
  }

pub fn SiteMap.new() -> SiteMap { SiteMap {} }

pub fn SiteMap.find_place(self, name: Str) -> Size? { @place_numbers.get(name) }

pub fn SiteMap.find_obstacle(self, name: Str) -> Size? { @obstacle_numbers.get(name) }

pub fn SiteMap.has_entrance(self) -> Bool { @places.any(place => place.kind is :entrance) }

// Says of each place whether it's open in the minute that holds `when`.
pub fn SiteMap.open_places(self, when: Moment) -> List<Bool> {
  claim result.size == @places.size
  claim every place, is_open in result { is_open == @is_open(place, when) }

  at = nairobi.local_time(when)
  @places.map(place => place.schedule.is_open(@holidays, at))
}

pub fn SiteMap.everything_open(self) -> List<Bool> { List.filled(@places.size, true) }

pub fn SiteMap.next_opening(self, place: Size, when: Moment) -> LocalTime {
  @places[place].schedule.next_opening(@holidays, nairobi.local_time(when))
}

pub fn SiteMap.add_place(edit self, name: Str, kind: PlaceKind, floor: Int) {
  @place_numbers[name] = @places.size
  @places.push(Place { name, kind, floor })
}

pub fn SiteMap.add_link(edit self, way: Way, places: [Size]) {
  link = @links.size
  @links.push(Link { way, places })
  for place in places { @places[place].links.push(link) }
}

pub fn SiteMap.add_obstacle(edit self, name: Str, kind: ObstacleKind, places: [Size]) {
  obstacle = @obstacles.size
  @obstacle_numbers[name] = obstacle
  @obstacles.push(Obstacle { name, kind })
  @add_link(:obstacle(obstacle), places)
}

pub fn SiteMap.add_hours(edit self, hours: Hours, places: [Size]) {
  for place in places { @places[place].schedule.hours.push(hours) }
}

pub fn SiteMap.add_closed_day(edit self, day: time.Date, places: [Size]) {
  for place in places { @places[place].schedule.closed_days.add(day.day_number()) }
}

// A holiday also shuts the places that are given their hours later.
pub fn SiteMap.add_holiday(edit self, day: time.Date) { @holidays.add(day.day_number()) }

// This states the rule and the calendar again, so that a slip in the code can't pass the claims.
pub spec fn SiteMap.is_open(self, place: Int, when: Moment) -> Bool {
  opaque
  Schedule { hours, closed_days } = @places.get(place)?.schedule else return false
  minutes = when.micros().floor_div(60_000_000) + 180
  day = minutes.floor_div(1_440)
  days_since_monday = (day - 4).floor_mod(7)  // 5 January 1970 was a Monday.
  is_in_hours = any line in hours {
    line.first_day <= days_since_monday <= line.last_day
      and line.from <= minutes.floor_mod(1_440) < line.to
  }

  not closed_days.has(day) and (hours.is_empty() or (is_in_hours and not @holidays.has(day)))
}
