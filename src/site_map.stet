// The map of entrances, corridors and floors. It's read at startup, and doesn't change after that.
// Places, links and obstacles are numbered by their positions in its lists.

pub type PlaceKind = entrance | office | other
pub type ObstacleKind = elevator | ramp

pub data Place { name: Text, kind: PlaceKind, floor: Int, links: List<Size> = [] }
pub data Obstacle { name: Text, kind: ObstacleKind }

pub type Way = corridor | stairs | obstacle(Size)

// A link leads from any of its places to any other.
pub data Link { way: Way, places: List<Size> }

pub type SiteMap {
  pub readonly places: List<Place> = [],
  pub readonly links: List<Link> = [],
  pub readonly obstacles: List<Obstacle> = [],
  place_numbers: Map<Text, Size> = Map(),
  obstacle_numbers: Map<Text, Size> = Map(),
}
  // A place lists only links that lead to it.
  claim every number, place in @places {
    every link in place.links { link < @links.size and @links[link].places.has(number) }
  }

pub fn SiteMap.new() -> SiteMap { SiteMap {} }

pub fn SiteMap.find_place(self, name: Str) -> Size? { @place_numbers.get(name) }

pub fn SiteMap.find_obstacle(self, name: Str) -> Size? { @obstacle_numbers.get(name) }

pub fn SiteMap.has_entrance(self) -> Bool { @places.any(place => place.kind is :entrance) }

pub fn SiteMap.add_place(edit self, name: Str, kind: PlaceKind, floor: Int) {
  @place_numbers[name] = @places.size
  @places.push(Place { name, kind, floor })
}

pub fn SiteMap.add_link(edit self, way: Way, places: [Size]) {
  link = @links.size
  @links.push(Link { way, places })
  for place in places { @places[place].links.push(link) }
}

pub fn SiteMap.add_obstacle(edit self, name: Str, kind: ObstacleKind, places: [Size]) {
  obstacle = @obstacles.size
  @obstacle_numbers[name] = obstacle
  @obstacles.push(Obstacle { name, kind })
  @add_link(:obstacle(obstacle), places)
}
