// Finds routes without stairs from the entrances.
import ./site_map { SiteMap }
import ./weighing { Verdict }

// What a search keeps as few as it can: the obstacles that are in doubt, on a route that has none
// broken, or the broken ones that would have to be repaired.
pub type Aim = fewest_doubts | fewest_repairs

pub type Passage = free | counted | closed

table passage_through(aim: Aim, verdict: Verdict) -> Passage {
  _               | :working              => :free
  :fewest_doubts  | :disputed or :unknown => :counted
  :fewest_doubts  | :broken               => :closed
  :fewest_repairs | :disputed or :unknown => :free
  :fewest_repairs | :broken               => :counted
}

// Takes a verdict for each of the map's obstacles, and returns a passage for each of its links.
pub fn passages(map: SiteMap, verdicts: [Verdict], aim: Aim) -> List<Passage> {
  map.links.map(link => match link.way {
    :corridor => :free
    :stairs => :closed
    :obstacle(obstacle) => passage_through(aim, verdicts[obstacle])
  })
}

// One step of a route, from one place to another along a link.
pub data Leg { from: Size, link: Size, to: Size }

// `cost` is the number of counted links on the way. An entrance has no `last_leg`.
data Arrival { cost: Int, last_leg: Leg? }

// Says how each place was reached.
pub type Search { arrivals: List<Arrival?> }

// Finds the cheapest route to every place. It goes breadth first over the free links, and only when
// those run out does it cross the counted ones that it has met.
pub fn search(map: SiteMap, passages: [Passage]) -> Search {
  var arrivals = List<Arrival?>.filled(map.places.size, none)
  var crossings = Deque<(Size, Size)>(), costlier = Deque<(Size, Size)>()
  var is_met = List.filled(map.links.size, false), unexplored = List<Size>(), cost = 0
  for number, place in map.places {
    if place.kind is :entrance {
      arrivals[number] = Arrival { cost, last_leg: none }
      unexplored.push(number)
    }
  }

  loop {
    for from in unexplored {
      for link in map.places[from].links {
        if is_met[link] { continue }
        is_met[link] = true
        match passages[link] {
          :free => crossings.push_back((from, link))
          :counted => costlier.push_back((from, link))
          :closed => {}
        }
      }
    }

    unexplored.clear()
    if crossings.is_empty() {
      swap(edit crossings, edit costlier)
      cost += 1
    }

    (from, link) = crossings.pop_front() else return Search { arrivals }
    for to in map.links[link].places {
      if arrivals[to] is none {
        arrivals[to] = Arrival { cost, last_leg: Leg { from, link, to } }
        unexplored.push(to)
      }
    }
  }
}

// Returns none if no route leads to the place.
pub fn Search.cost(self, place: Size) -> Int? { @arrivals[place]?.cost }

// Returns the legs from an entrance to the place, or no legs if it wasn't reached.
pub fn Search.route_to(self, place: Size) -> List<Leg> {
  var legs = List<Leg>(), at = place
  while @arrivals[at]?.last_leg is some(leg) {
    legs.push(leg)
    at = leg.from
  }

  legs.reversed()
}
