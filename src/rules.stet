// The rules of NOTES.md, as checks on a finished plan. They share nothing with the search that
// makes the plan, so keep them plain, even where that's slow.

import ./campaign { Campaign }
import ./plan { Leg, Plan, Route }
import ./sidewalks { Move, Sidewalks }
import ./streets { Side, StreetMap }

pub type Rule =
  | delivered_once
  | continuous
  | safe_crossings
  | fits_the_bag
  | within_supplies
  | in_time

// Returns the first rule that the plan breaks.
pub fn broken_rule(walks: Sidewalks, campaign: Campaign, plan: Plan) -> Rule? {
  map = walks.map
  legs = plan.legs()
  if not delivers_once(plan.selection.chosen, legs.flat_map(leg => leg.delivered())) {
    return :delivered_once
  }

  if not plan.routes.all(route => is_a_loop(walks, route)) { return :continuous }
  if not legs.all(leg => leg.moves.all(move => is_safe(map, move))) { return :safe_crossings }
  for route in plan.routes {
    limits = campaign.limits_of(route.helper)
    if route.legs.any(leg => leaflets_needed(map, leg) > limits.bag) { return :fits_the_bag }
    if limits.minutes is some(most) and route.minutes(map, campaign).round_up(5) > most {
      return :in_time
    }
  }

  if legs.sum(leg => leaflets_needed(map, leg)) > campaign.leaflets
      or not has_helpers(campaign, plan.routes) {
    return :within_supplies
  }

  none
}

// Whether each route has a helper of its own.
fn has_helpers(campaign: Campaign, routes: [Route]) -> Bool {
  routes.all(route => route.helper < campaign.helpers)
    and Set.of(routes.map(route => route.helper)).size == routes.size
}

fn delivers_once(chosen: [Side], delivered: [Side]) -> Bool {
  chosen.all(side => delivered.count(other => other == side) == 1)
    and delivered.all(side => chosen.has(side))
}

fn is_a_loop(walks: Sidewalks, route: Route) -> Bool {
  var place: Size = streets.start
  for leg in route.legs {
    if leg.from != place or not is_unbroken(walks, leg) { return false }
    place = leg.to
  }

  place == streets.start
}

fn is_unbroken(walks: Sidewalks, leg: Leg) -> Bool {
  var corner = walks.corner_of(walks.map.places[leg.from])
  for move in leg.moves {
    if walks.corner(move.from) != corner { return false }
    corner = walks.corner(move.to())
  }

  corner == walks.corner_of(walks.map.places[leg.to])
}

fn is_safe(map: StreetMap, move: Move) -> Bool {
  block = map.blocks[move.from.block]
  move.action is not :cross or not block.is_busy or block.crossings.has(move.from.end)
}

fn leaflets_needed(map: StreetMap, leg: Leg) -> Int {
  leg.delivered().sum(side => Int(map.leaflets(side)))
}
