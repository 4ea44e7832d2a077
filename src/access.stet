// Says whether each place can be reached without stairs, given the verdicts on the obstacles.
import ./routes { Leg, Search }
import ./site_map { SiteMap }
import ./weighing { Verdict }

pub type Access =
  | reachable    // There's a route on which every elevator and ramp is confirmed to work.
  | unconfirmed  // Nothing on some route is found broken, but something on it is in doubt.
  | cut_off      // Every route has something broken on it.
  | stairs_only  // There would be no route even if everything worked.

pub type Survey { doubts: Search, repairs: Search }

pub fn Survey.new(map: SiteMap, verdicts: [Verdict]) -> Survey {
  Survey {
    doubts: routes.search(map, routes.passages(map, verdicts, :fewest_doubts)),
    repairs: routes.search(map, routes.passages(map, verdicts, :fewest_repairs)),
  }
}

pub fn Survey.access(self, place: Size) -> Access {
  if @doubts.cost(place) is some(doubts) {
    return if doubts == 0 { :reachable } else { :unconfirmed }
  }

  if @repairs.cost(place) is none { :stairs_only } else { :cut_off }
}

// Returns the route with the fewest obstacles in doubt, or no legs if there's none to try.
pub fn Survey.route_to(self, place: Size) -> List<Leg> { @doubts.route_to(place) }
