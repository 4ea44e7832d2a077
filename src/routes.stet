// Finds routes without stairs from the entrances, through places that are open.
import ./site_map { SiteMap, Way }
import ./weighing { Verdict }

// What a search keeps as few as it can: the obstacles that are in doubt, on a route that has none
// broken, or the broken ones that would have to be repaired.
pub type Aim = fewest_doubts | fewest_repairs

// Whether a search crosses a link at no cost, at a cost of one, or not at all.
pub type Passage = free | counted | impassable

table passage_through(aim: Aim, verdict: Verdict) -> Passage {
  _               | :working              => :free
  :fewest_doubts  | :disputed or :unknown => :counted
  :fewest_doubts  | :broken               => :impassable
  :fewest_repairs | :disputed or :unknown => :free
  :fewest_repairs | :broken               => :counted
}

// Takes a verdict for each of the map's obstacles, and returns a passage for each of its links.
pub fn passages(map: SiteMap, verdicts: [Verdict], aim: Aim) -> List<Passage> {
  claim if aim is :fewest_doubts { frees_only_confirmed(map, verdicts, result) }
  claim if aim is :fewest_repairs { counts_only_broken(map, verdicts, result) }

  map.links.map(link => match link.way {
    :corridor => :free
    :stairs => :impassable
    :obstacle(obstacle) => passage_through(aim, verdicts[obstacle])
  })
}

// One step of a route, from one place to another along a link.
pub data Leg { from: Size, link: Size, to: Size }

// `cost` is the number of counted links on the way. An entrance has no `last_leg`.
data Arrival { cost: Int, last_leg: Leg? = none, legs: ProofOnly<List<Leg>> = proof_only([]) }

// A link that the search has met, and the place where it met it.
data Crossing { from: Size, link: Size }

// Says how each place was reached.
pub type Search {
  pub readonly map: read SiteMap,
  pub readonly passages: List<Passage>,
  pub readonly open: List<Bool>,
  arrivals: List<Arrival?>,
}
  claim is_sound(@map, @passages, @arrivals) and have_routes(@map, @passages, @arrivals)
  claim avoid_closed_places(@open, @arrivals)

// Finds the cheapest route to every place. It goes breadth first over the free links, and only when
// those run out does it cross the counted ones that it has met. `open` has an entry for each place.
pub fn search(map: SiteMap, passages: [Passage], open: [Bool]) -> Search {
  claim identical(result.map, map) and result.passages == passages and result.open == open

  var arrivals = List.filled_by(map.places.size, place => {
    if map.places[place].kind is :entrance and open[place] {
      some(Arrival { cost: 0 })
    } else {
      none
    }
  })

  var unexplored = List
    .filled_by(map.places.size, place => Size(place))
    .filter(place => arrivals[place] is not none)
  var crossings = Deque<Crossing>(), costlier = Deque<Crossing>()
  var is_met = List.filled(map.links.size, false), cost = 0
  loop {
    // Until the first counted link is crossed, everything that's reached has a free route.
    invariant cost >= 0 and is_sound(map, passages, arrivals)
    invariant cost > 0 or every place in unexplored { costs_nothing(arrivals, place) }

    // The search only goes on from places that are open.
    invariant avoid_closed_places(open, arrivals)
    invariant every place in unexplored { open.get(place) == true }
    invariant start_open(open, crossings) and start_open(open, costlier)

    for from in unexplored {
      invariant cost > 0 or are_free(map, passages, arrivals, crossings)
      invariant start_open(open, crossings) and start_open(open, costlier)

      for link in map.places[from].links {
        if is_met[link] { continue }
        is_met[link] = true
        match passages[link] {
          :free => crossings.push_back(Crossing { from, link })
          :counted => costlier.push_back(Crossing { from, link })
          :impassable => {}
        }
      }
    }

    if crossings.is_empty() {
      swap(edit crossings, edit costlier)
      cost += 1
    }

    crossing = crossings.pop_front() else return Search { map, passages, open, arrivals }
    unexplored = cross(map, passages, open, edit arrivals, crossing, cost)
  }
}

// Returns the places that this reaches for the first time. A link goes past its closed places.
fn cross(
  map: SiteMap,
  passages: [Passage],
  open: [Bool],
  edit arrivals: List<Arrival?>,
  crossing: Crossing,
  cost: Int,
) -> List<Size> {
  proved require is_sound(map, passages, arrivals) and have_routes(map, passages, arrivals)
  proved require cost != 0 or is_free(map, passages, arrivals, crossing)
  proved require avoid_closed_places(open, arrivals) and open.get(crossing.from) == true
  claim avoid_closed_places(open, arrivals) and every place in result { open.get(place) == true }
  claim is_sound(map, passages, arrivals) and keeps_free_places(old arrivals, arrivals)
  claim have_routes(map, passages, arrivals)
  claim cost != 0 or every place in result { costs_nothing(arrivals, place) }

  Crossing { from, link } = crossing
  var reached = List<Size>()
  for to in map.links[link].places {
    invariant is_sound(map, passages, arrivals) and keeps_free_places(old arrivals, arrivals)

    if open[to] and arrivals[to] is none {
      leg = Leg { from, link, to }
      arrivals[to] = Arrival {
        cost,
        last_leg: leg,
        legs: proof_only(legs_to(arrivals, from) + [leg]),
      }

      reached.push(to)
    }
  }

  reached
}

// Returns none if no route leads to the place.
pub fn Search.cost(self, place: Size) -> Int? {
  claim (result == 0) == @is_free(place)
  claim result is none or @open.get(place) == true

  @arrivals[place]?.cost
}

// Returns the legs from an entrance to the place, or no legs if it wasn't reached.
pub fn Search.route_to(self, place: Size) -> List<Leg> {
  claim if @is_free(place) {
    is_route(@map, result, place) and every leg in result { @passages.get(leg.link) == :free }
  }

  claim are_open(@open, result)

  var legs = List<Leg>(), at = place
  while @arrivals[at]?.last_leg is some(leg) {
    invariant if costs_nothing(@arrivals, place) {
      costs_nothing(@arrivals, at)
        and is_walk(@map, legs, place)
        and at == (if legs.is_empty() { place } else { legs[0].from })
        and every each in legs { @passages.get(each.link) == :free }
    }

    legs.insert(0, leg)
    at = leg.from
  }

  legs
}

// ## Terms for the claims

pub spec fn frees_only_confirmed(map: SiteMap, verdicts: [Verdict], passages: [Passage]) -> Bool {
  passages.size == map.links.size and every at in 0..passages.size {
    passages[at] is not :free or is_confirmed(map.links[at].way, verdicts)
  }
}

pub spec fn counts_only_broken(map: SiteMap, verdicts: [Verdict], passages: [Passage]) -> Bool {
  passages.size == map.links.size and every at in 0..passages.size {
    passages[at] is not :counted
      or (map.links[at].way is :obstacle(number) and verdicts.get(number) == :broken)
  }
}

pub spec fn is_confirmed(way: Way, verdicts: [Verdict]) -> Bool {
  way is :corridor or (way is :obstacle(number) and verdicts.get(number) == :working)
}

// Whether the legs lead from an entrance to the place, each along a link of the map.
pub spec fn is_route(map: SiteMap, legs: [Leg], place: Int) -> Bool {
  start = if legs.is_empty() { place } else { legs[0].from }
  is_entrance(map, start) and is_walk(map, legs, place)
}

spec fn is_walk(map: SiteMap, legs: [Leg], place: Int) -> Bool {
  every at in 0..legs.size {
    is_on_map(map, legs[at])
      and legs[at].to == if at + 1 < legs.size { legs[at + 1].from } else { place }
  }
}

spec fn is_entrance(map: SiteMap, place: Int) -> Bool {
  0 <= place < map.places.size and map.places[place].kind is :entrance
}

spec fn is_on_map(map: SiteMap, leg: Leg) -> Bool {
  leg.link < map.links.size
    and map.links[leg.link].places.has(leg.from)
    and map.links[leg.link].places.has(leg.to)
}

spec fn costs_nothing(arrivals: [Arrival?], place: Int) -> Bool {
  0 <= place < arrivals.size and arrivals[place] is some(arrival) and arrival.cost == 0
}

// Each place that costs nothing is an entrance, or is one free link from another such place.
spec fn is_sound(map: SiteMap, passages: [Passage], arrivals: [Arrival?]) -> Bool {
  every place in 0..arrivals.size {
    if arrivals[place] is some(arrival) and arrival.cost == 0 {
      match arrival.last_leg {
        none => is_entrance(map, place)
        some(leg) => leg.to == place
          and is_on_map(map, leg)
          and passages.get(leg.link) == :free
          and costs_nothing(arrivals, leg.from)
      }
    }
  }
}

// That alone would allow a circle of places that each lead back to the next.
spec fn have_routes(map: SiteMap, passages: [Passage], arrivals: [Arrival?]) -> Bool {
  every place in 0..arrivals.size {
    if costs_nothing(arrivals, place) {
      is_free_route(map, passages, legs_to(arrivals, place), place)
    }
  }
}

spec fn legs_to(arrivals: [Arrival?], place: Int) -> [Leg] {
  if 0 <= place < arrivals.size and arrivals[place] is some(arrival) { arrival.legs } else { [] }
}

spec fn is_free_route(map: SiteMap, passages: [Passage], legs: [Leg], place: Int) -> Bool {
  opaque
  is_route(map, legs, place) and every leg in legs { passages.get(leg.link) == :free }
}

pub spec fn are_open(open: [Bool], legs: [Leg]) -> Bool {
  every leg in legs { open.get(leg.from) == true and open.get(leg.to) == true }
}

spec fn avoid_closed_places(open: [Bool], arrivals: [Arrival?]) -> Bool {
  every place in 0..arrivals.size {
    if arrivals[place] is some(arrival) {
      open.get(place) == true
        and if arrival.last_leg is some(leg) { leg.to == place and open.get(leg.from) == true }
    }
  }
}

spec fn start_open(open: [Bool], crossings: Deque<Crossing>) -> Bool {
  every crossing in crossings { open.get(crossing.from) == true }
}

spec fn keeps_free_places(before: [Arrival?], after: [Arrival?]) -> Bool {
  after.size == before.size
    and every place in 0..before.size { before[place] is none or after[place] == before[place] }
}

spec fn are_free(
  map: SiteMap,
  passages: [Passage],
  arrivals: [Arrival?],
  crossings: Deque<Crossing>,
) -> Bool {
  every crossing in crossings { is_free(map, passages, arrivals, crossing) }
}

spec fn is_free(
  map: SiteMap,
  passages: [Passage],
  arrivals: [Arrival?],
  crossing: Crossing,
) -> Bool {
  Crossing { from, link } = crossing
  costs_nothing(arrivals, from)
    and passages.get(link) == :free
    and link < map.links.size
    and map.links[link].places.has(from)
}

pub spec fn Search.is_free(self, place: Int) -> Bool { costs_nothing(@arrivals, place) }

// A route that shows the place to be free, whether or not anyone asks for one.
pub spec fn Search.free_route(self, place: Int) -> [Leg] {
  claim if @is_free(place) {
    is_route(@map, result, place) and every leg in result { @passages.get(leg.link) == :free }
  }

  legs_to(@arrivals, place)
}
