// Finds the obstacles that are responsible for each place that's cut off. An obstacle is
// responsible if it belongs to a smallest set of repairs that would reopen the place, by a route
// that has no closed place on it.
import ./routes { Passage }
import ./site_map { SiteMap }
import ./weighing { Verdict }

// Places that are cut off together, since nothing broken lies between them.
pub data Outage { places: List<Size>, obstacles: Set<Size> }

// No place is in two outages, and every outage has an obstacle.
pub fn outages(map: SiteMap, verdicts: [Verdict], open: [Bool]) -> List<Outage> {
  // Only what's broken is blamed.
  claim every outage in result { are_broken(outage.obstacles, verdicts) }

  // A closed place isn't cut off.
  claim every outage in result { are_open(outage.places, open) }

  passages = routes.passages(map, verdicts, :fewest_repairs)
  search = routes.search(map, passages, open)
  repairs = List.filled_by(map.places.size, place => search.cost(place))

  // Taking the places in this order finds each outage after those that lie on the way to it.
  cut_off = List
    .filled_by(map.places.size, place => Size(place))
    .filter(place => repairs[place] is some(count) and count > 0)
    .sorted_by(place => repairs[place] else panic("it's cut off"))

  var found = List<Outage>(), outage_of = List<Size?>.filled(map.places.size, none)
  for first in cut_off {
    invariant every outage in found { are_broken(outage.obstacles, verdicts) }

    if outage_of[first] is not none { continue }
    area = area_around(map, passages, open, first)
    var obstacles = Set<Size>(), earlier_outages = Set<Size>()
    for link in area.broken_links {
      // A link is a way in if it comes from somewhere that takes fewer repairs.
      nearer = map.links[link].places.filter(place => is_less(repairs[place], repairs[first]))
      if nearer.is_empty() { continue }
      :obstacle(obstacle) = map.links[link].way else panic("only an obstacle can be broken")
      obstacles.add(obstacle)
      earlier_outages.extend(nearer.filter_map(place => outage_of[place]))
    }

    for earlier in earlier_outages {
      invariant are_broken(obstacles, verdicts)

      obstacles.add_all(found[earlier].obstacles)
    }

    for place in area.places { outage_of[place] = found.size }
    found.push(Outage { places: area.places.keys(), obstacles })
  }

  found
}

pub spec fn are_broken(obstacles: Set<Size>, verdicts: [Verdict]) -> Bool {
  every number in obstacles { verdicts.get(number) == :broken }
}

pub spec fn are_open(places: [Size], open: [Bool]) -> Bool {
  every place in places { open.get(place) == true }
}

fn is_less(repairs: Int?, other: Int?) -> Bool { repairs is some(a) and other is some(b) and a < b }

// The open places that can be reached from one of them with no repairs, and their broken links.
data Area { places: Set<Size> = Set(), broken_links: Set<Size> = Set() }

fn area_around(map: SiteMap, passages: [Passage], open: [Bool], first: Size) -> Area {
  claim every link in result.broken_links { passages.get(link) == :counted }
  claim every place in result.places { open.get(place) == true }

  var area = Area {}, crossed = Set<Size>(), unexplored: List<Size> = [first]
  while unexplored.pop() is some(place) {
    if not open[place] or not area.places.add(place) { continue }
    for link in map.places[place].links {
      match passages[link] {
        :free => if crossed.add(link) { unexplored.extend(map.links[link].places) }
        :counted => _ = area.broken_links.add(link)
        :impassable => {}
      }
    }
  }

  area
}
