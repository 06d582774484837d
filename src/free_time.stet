// What the helpers still have time for, beyond their routes.

import ./campaign { Campaign, Limits }
import ./effort
import ./plan { Route }
import ./sidewalks { Sidewalks }
import ./streets { Side, StreetMap }

// A helper's limits, and the effort of their route.
pub data Day { limits: Limits, effort: Int }

// It's none if there's no limit.
pub fn Day.spare_effort(self) -> Int? { (try @limits.most_effort()) - @effort }

// By helper. There may be a billion helpers without names, but they're all alike, so it has at most
// `idle` of them after the last who has a route.
pub fn days(map: StreetMap, campaign: Campaign, routes: [Route], idle: Size) -> List<Day> {
  busy = routes.map(route => route.helper + 1).max() else 0
  count = max(campaign.team.size, min(campaign.helpers, busy + idle))
  List.filled_by(count, helper => Day {
    limits: campaign.limits_of(helper),
    effort: routes.sum(route => if route.helper == helper { route.effort(map) } else { 0 }),
  })
}

// The sides that no helper could add to their route as one more bag, filled at the start.
pub fn out_of_time(walks: Sidewalks, campaign: Campaign, routes: [Route]) -> Set<Side> {
  map = walks.map
  team = days(map, campaign, routes, idle: 1)
  from_start = walks.metres_from(walks.start_corner())
  Set.of(map.sides().filter(side => {
    extra = errand_effort(walks, from_start, side) else return true
    not team.any(
      day => map.leaflets(side) <= day.limits.bag and day.limits.has_time_for(day.effort + extra)
    )
  }))
}

// Filling a bag, and walking out to a side, along it and back. It's none if there's no safe walk.
fn errand_effort(walks: Sidewalks, from_start: [Int?], side: Side) -> Int? {
  (first, last) = walks.ends(side)
  walk = (try from_start[first]) + (try from_start[last])
  effort.per_bag + walk + effort.of_delivering(walks.map, side)
}
