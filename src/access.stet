// Says whether each place can be reached without stairs, given the verdicts on the obstacles.
import ./routes { Leg, Search }
import ./site_map { SiteMap }
import ./weighing { Verdict }

pub type Access =
  | reachable    // There's a route on which every elevator and ramp is confirmed to work.
  | unconfirmed  // Nothing on some route is found broken, but something on it is in doubt.
  | cut_off      // Every route has something broken on it.
  | stairs_only  // There would be no route even if everything worked.

pub type Survey {
  pub readonly map: read SiteMap,
  pub readonly verdicts: List<Verdict>,
  doubts: Search,
  repairs: Search,
}
  claim identical(@doubts.map, @map)
    and routes.frees_only_confirmed(@map, @verdicts, @doubts.passages)

pub fn Survey.new(map: SiteMap, verdicts: [Verdict]) -> Survey {
  claim identical(result.map, map) and result.verdicts == verdicts

  Survey {
    map,
    verdicts,
    doubts: routes.search(
      map,
      routes.passages(map, verdicts, :fewest_doubts),
      map.everything_open(),
    ),
    repairs: routes.search(
      map,
      routes.passages(map, verdicts, :fewest_repairs),
      map.everything_open(),
    ),
  }
}

pub spec fn Survey.is_reachable(self, place: Int) -> Bool { @doubts.is_free(place) }

pub spec fn Survey.confirmed_route(self, place: Int) -> [Leg] {
  claim if @is_reachable(place) {
    routes.is_route(@map, result, place)
      and every leg in result { routes.is_confirmed(@map.links[leg.link].way, @verdicts) }
  }

  @doubts.free_route(place)
}

pub fn Survey.access(self, place: Size) -> Access {
  claim (result is :reachable) == @is_reachable(place)

  if @doubts.cost(place) is some(doubts) {
    return if doubts == 0 { :reachable } else { :unconfirmed }
  }

  if @repairs.cost(place) is none { :stairs_only } else { :cut_off }
}

// Returns the route with the fewest obstacles in doubt, or no legs if there's none to try.
pub fn Survey.route_to(self, place: Size) -> List<Leg> {
  claim if @is_reachable(place) {
    routes.is_route(@map, result, place)
      and every leg in result { routes.is_confirmed(@map.links[leg.link].way, @verdicts) }
  }

  @doubts.route_to(place)
}
