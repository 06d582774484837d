// A draft of a plan, and the ways to add sides to it.

import ./annealing
import ./campaign { Campaign }
import ./effort
import ./estates
import ./first_rounds
import ./free_time { out_of_time }
import ./plan { Route, mailboxes_served }
import ./rounds { Visit, Workload }
import ./routing { routes_for, same_sides, visits_to }
import ./selection
import ./sidewalks { Sidewalks }
import ./terms
import ./streets { Side, StreetMap }

const max_passes = 8

// A small change to a draft gets this many times less searching than a first draft.
pub const touch_up_haste = 100

// A plan that may yet get more sides.
pub data Draft { chosen: List<Side>, routes: List<Route> }

pub const no_draft = Draft { chosen: [], routes: [] }

pub fn Draft.is_in_time(self, map: StreetMap, campaign: Campaign) -> Bool {
  @routes.all(route => campaign.limits_of(route.helper).has_time_for(route.effort(map)))
}

// Its sides, and the best of those that aren't barred. The search is slow with many sides, so they
// need no more leaflets than the helpers could hand out if walking took no time.
pub fn Draft.offer(self, walks: Sidewalks, campaign: Campaign, barred: Set<Side>) -> List<Side> {
  proved require terms.is_sound(walks, campaign, @chosen)
  claim terms.is_sound(walks, campaign, result)

  days = free_time.days(walks.map, campaign, @routes, idle: walks.map.sides().size)
  more = days.sum(
    day => day.spare_effort().map(spare => spare / effort.per_leaflet) else campaign.leaflets
  )
  if more <= 0 { return @chosen }
  leaflets = min(campaign.leaflets, walks.map.leaflets_for(@chosen) + more)
  selection.choose(walks, Campaign { ..campaign, leaflets }, @chosen, barred)
}

// Beginning from this draft's routes, covers as many of the `offered` sides as there's time for.
// The search's work is divided by `haste`.
pub fn Draft.revised(
  self,
  walks: Sidewalks,
  campaign: Campaign,
  offered: [Side],
  haste: Int = 1,
) -> Draft {
  proved require terms.is_sound(walks, campaign, offered)
  claim result.is_sound(walks, campaign)

  work = Workload(walks, offered)
  days = free_time.days(walks.map, campaign, @routes, idle: offered.size)
  first = first_rounds.sketch(walks.map, work, days, @routes)
  team = days.map(day => day.limits)
  sharing = annealing.improve(work, team, first, Set.of(@chosen), haste)
  proof same_sides(walks.map, work.visits, sharing.rounds + [sharing.waiting])
  prove every side: Side { visits_to(work.visits, side) == offered.count_of(side) }

  // No side is offered twice, so each is in just one round, or is waiting.
  prove every side: Side { offered.count_of(side) == Int(offered.has(side)) }
  prove every side: Side {
    sharing.rounds.sum(round => visits_to(round, side)) + visits_to(sharing.waiting, side)
      == Int(offered.has(side))
  }

  routes = routes_for(walks, work, team, sharing.rounds)
  Draft { chosen: without(offered, sharing.waiting), routes }
}

fn without(sides: [Side], visits: [Visit]) -> List<Side> {
  claim every side: Side {
    result.has(side) == (sides.has(side) and visits_to(visits, side) == 0)
  }

  sides.filter(side => visits.all(visit => visit.from.side() != side))
}

// A draft, and every side that was offered on the way to it, best first.
pub data Filling { draft: Draft, considered: List<Side> }

// Each pass offers the helpers more sides than they may have time for, and keeps those that they
// take. One pass is usually enough, unless its sides suited only some of the team.
pub fn Draft.filled(
  self,
  walks: Sidewalks,
  campaign: Campaign,
  barred: Set<Side>,
  least_haste: Int = 1,
) -> Filling {
  proved require @is_sound(walks, campaign)
  claim result.draft.is_sound(walks, campaign)

  var draft = copy self, given_up = barred, considered = Set<Side>()
  for pass in 1..=max_passes {
    invariant draft.is_sound(walks, campaign)

    offered =
      draft.offer(walks, campaign, out_of_time(walks, campaign, draft.routes).union(given_up))
    if offered.size == draft.chosen.size { break }
    considered.extend(offered)

    // A later pass begins from routes that are already good, so it gets far less searching. With
    // cubes, all the later passes together are allowed only a fifth as much as the first.
    larger = draft.revised(walks, campaign, offered, haste: max(pass.pow(3), least_haste))
    if larger.chosen.size == offered.size {
      draft = larger
      break
    }

    // A distant side may only have been worth its walk along with others that there's no time for.
    worthwhile = selection.choose(walks, campaign, draft.chosen, all_but(walks.map, larger.chosen))
    if worthwhile.size == larger.chosen.size {
      draft = larger
    } else {
      unwanted = offered.filter(side => not worthwhile.has(side))
      for estate in estates.among(walks, unwanted) {
        if estate.any(side => larger.chosen.has(side)) { given_up.extend(estate) }
      }

      draft = larger.revised(walks, campaign, worthwhile, touch_up_haste)
    }
  }

  Filling { draft, considered: considered.keys() }
}

// Gives any time that's left to sides that are worth their walk alone, so none is taken out again.
// Returns the sides that nobody then has time for.
pub fn Draft.top_up(edit self, walks: Sidewalks, campaign: Campaign) -> Set<Side> {
  proved require @is_sound(walks, campaign)
  claim @is_sound(walks, campaign)
  claim identical(result, out_of_time(walks, campaign, @routes))
  claim terms.is_complete(walks, campaign, @chosen, result)

  loop {
    no_time = out_of_time(walks, campaign, @routes)
    extras = selection.worth_adding_alone(walks, campaign, @chosen, no_time)
    if extras.is_empty() { return no_time }

    offered = @offer(walks, campaign, all_but(walks.map, extras))
    larger = @revised(walks, campaign, offered, touch_up_haste)
    if larger.chosen.size <= @chosen.size { panic("somebody has time for each extra side") }
    self = larger
  }
}

pub fn all_but(map: StreetMap, sides: [Side]) -> Set<Side> {
  Set.of(map.sides()).difference(Set.of(sides))
}

// ## Terms for the claims

pub spec fn Draft.is_sound(self, walks: Sidewalks, campaign: Campaign) -> Bool {
  terms.is_sound(walks, campaign, @chosen) and are_routes_for(walks, campaign, @chosen, @routes)
}

pub spec fn are_routes_for(
  walks: Sidewalks,
  campaign: Campaign,
  chosen: [Side],
  routes: [Route],
) -> Bool {
  // Each chosen side is delivered exactly once, and no other side is.
  deliver_once = every side: Side {
    routes.sum(route => route.times_delivered(side)) == Int(chosen.has(side))
  }

  // Each route is one unbroken walk from the start and back, and crosses busy roads only at listed
  // crossings.
  are_loops = every route in routes { route.is_loop(walks) }

  // No leg needs more than that helper's bag holds.
  fit_the_bags = every route in routes {
    every leg in route.legs {
      mailboxes_served(walks.map, leg.moves) <= campaign.limits_of(route.helper).bag
    }
  }

  // Each route has a helper of its own, and they're in order.
  have_helpers = routes.size <= campaign.helpers and every i, route in routes {
    route.helper < campaign.helpers and every j in 0..i { routes[j].helper < route.helper }
  }

  deliver_once and are_loops and fit_the_bags and have_helpers
}
