// Says whether each place can be reached without stairs, given the verdicts on the obstacles
// and which places are open.
import ./routes { Leg, Search }
import ./site_map { SiteMap }
import ./weighing { Verdict }

pub type Access =
  | reachable    // There's an open route on which every elevator and ramp is confirmed to work.
  | unconfirmed  // Nothing on some open route is found broken, but something on it is in doubt.
  | cut_off      // Every open route has something broken on it.
  | locked_out   // Every route has a closed place on it, so no repair would help.
  | closed       // The place itself is closed.
  | stairs_only  // There would be no route even if everything worked and was open.

pub type Survey {
  pub readonly map: read SiteMap,
  pub readonly verdicts: List<Verdict>,
  pub readonly open: List<Bool>,
  doubts: Search,
  repairs: Search,
  ignoring_hours: Search,
}
  claim identical(@doubts.map, @map)
    and routes.frees_only_confirmed(@map, @verdicts, @doubts.passages)
  claim @doubts.open == @open and @repairs.open == @open

pub fn Survey.new(map: SiteMap, verdicts: [Verdict], open: [Bool]) -> Survey {
  claim identical(result.map, map) and result.verdicts == verdicts and result.open == open

  repairable = routes.passages(map, verdicts, :fewest_repairs)
  Survey {
    map,
    verdicts,
    open,
    doubts: routes.search(map, routes.passages(map, verdicts, :fewest_doubts), open),
    repairs: routes.search(map, repairable, open),
    ignoring_hours: routes.search(map, repairable, map.everything_open()),
  }
}

pub spec fn Survey.is_reachable(self, place: Int) -> Bool { @doubts.is_free(place) }

pub spec fn Survey.confirmed_route(self, place: Int) -> [Leg] {
  claim if @is_reachable(place) {
    routes.is_route(@map, result, place)
      and every leg in result { routes.is_confirmed(@map.links[leg.link].way, @verdicts) }
  }

  @doubts.free_route(place)
}

pub fn Survey.access(self, place: Size) -> Access {
  claim (result is :reachable) == @is_reachable(place)
  claim if result is :reachable | :unconfirmed | :cut_off { @open.get(place) == true }

  if @doubts.cost(place) is some(doubts) {
    return if doubts == 0 { :reachable } else { :unconfirmed }
  }

  if @repairs.cost(place) is not none { return :cut_off }
  if @ignoring_hours.cost(place) is none { return :stairs_only }
  if @open[place] { :locked_out } else { :closed }
}

// Returns the route with the fewest obstacles in doubt, or no legs if there's none to try.
pub fn Survey.route_to(self, place: Size) -> List<Leg> {
  claim if @is_reachable(place) {
    routes.is_route(@map, result, place)
      and every leg in result { routes.is_confirmed(@map.links[leg.link].way, @verdicts) }
  }

  claim routes.are_open(@open, result)

  @doubts.route_to(place)
}
