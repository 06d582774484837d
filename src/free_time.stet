// What the helpers still have time for, beyond their routes.

import ./campaign { Campaign, Limits }
import ./effort
import ./plan { Route }
import ./sidewalks { Move, Sidewalks, curb_of, metres_walked }
import ./streets { End, Side, StreetMap }

// A helper's limits, and the effort of their route.
pub data Day { limits: Limits, effort: Int }

// It's none if there's no limit.
pub fn Day.spare_effort(self) -> Int? { (try @limits.most_effort()) - @effort }

// By helper. Every member of the team has a day. If one stands for many helpers, there are at most
// `idle` of those after the last who has a route.
pub fn days(map: StreetMap, campaign: Campaign, routes: [Route], idle: Size) -> List<Day> {
  claim result.size <= campaign.helpers
  claim every helper, day in result { day.is_that_of(map, campaign, routes, helper) }
  claim if idle > 0 {
    result.size > 0 and every helper in result.size..campaign.helpers {
      result[result.size - 1].is_that_of(map, campaign, routes, helper)
    }
  }

  busy = routes.map(route => route.helper + 1).max() else 0
  count = (busy + idle).clamp(campaign.team.size, campaign.helpers)
  List.filled_by(count, helper => Day {
    limits: campaign.limits_of(helper),
    effort: routes.sum(route => if route.helper == helper { route.effort(map) } else { 0 }),
  })
}

// The sides that can be reached, but that no helper could add to their route as one more bag,
// filled at the start.
pub fn out_of_time(walks: Sidewalks, campaign: Campaign, routes: [Route]) -> Set<Side> {
  claim every side in result { nobody_has_time(walks, campaign, routes, side) }

  map = walks.map
  team = days(map, campaign, routes, idle: 1)
  from_start = walks.metres_from(walks.start_corner())
  Set.of(map.sides().filter(side => {
    extra = errand_effort(walks, from_start, side) else return false
    not team.any(
      day => map.leaflets(side) <= day.limits.bag and day.limits.has_time_for(day.effort + extra)
    )
  }))
}

// Filling a bag, and walking out to a side, along it and back. It's none if there's no safe walk.
fn errand_effort(walks: Sidewalks, from_start: [Int?], side: Side) -> Int? {
  (first, last) = walks.ends(side)
  walk = (try from_start[first]) + (try from_start[last])
  effort.per_bag + walk + effort.of_delivering(walks.map, side)
}

// ## Terms for the claims

// A walk from the start to one end of a side, and one back from its other end.
data Errand { there: List<Move>, end: End, back: List<Move> }

// Whether every helper whose bag holds a side would overrun their limit with it as one more bag,
// whichever safe walks they took.
pub spec fn nobody_has_time(
  walks: Sidewalks,
  campaign: Campaign,
  routes: [Route],
  side: Side,
) -> Bool {
  side.block < walks.map.blocks.size and every helper in 0..campaign.helpers {
    limits = campaign.limits_of(helper)
    every errand: Errand {
      if errand.is_safe(walks, side) and walks.map.takers(side) <= limits.bag {
        not limits.allows(
          time_out(walks.map, routes, helper) + errand.milliseconds(walks.map, side)
        )
      }
    }
  }
}

spec fn Errand.is_safe(self, walks: Sidewalks, side: Side) -> Bool {
  walks.is_walk(walks.start_corner(), @there, walks.corner(curb_of(side, @end)))
    and walks.is_walk(walks.corner(curb_of(side, @end.other())), @back, walks.start_corner())
}

spec fn Errand.milliseconds(self, map: StreetMap, side: Side) -> Int {
  metres = metres_walked(map, @there) + map.blocks[side.block].metres + metres_walked(map, @back)
  effort.milliseconds(metres, map.takers(side), 1)
}

spec fn time_out(map: StreetMap, routes: [Route], helper: Int) -> Int {
  routes.sum(route => if route.helper == helper { route.milliseconds(map) } else { 0 })
}

spec fn Day.is_that_of(
  self,
  map: StreetMap,
  campaign: Campaign,
  routes: [Route],
  helper: Int,
) -> Bool {
  @limits == campaign.limits_of(helper)
    and effort.milliseconds(@effort, 0, 0) == time_out(map, routes, helper)
}
