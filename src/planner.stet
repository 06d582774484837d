// Makes a plan: chooses the sides, shares them out, and joins them into loops.

part proofs/planner

import ./annealing { Sharing }
import ./campaign { Campaign, Limits }
import ./plan { Leg, Plan, Route, mailboxes_served, times_delivered }
import ./refills { Trip, load }
import ./rounds { Delivery, Visit, Workload, times, times_in_all }
import ./rules
import ./selection
import ./sidewalks { Move, Sidewalks, walks_join }
import ./streets { Side, StreetMap }

pub fn make_plan(walks: Sidewalks, campaign: Campaign) -> Plan {
  claim result == unchecked_plan(walks, campaign)
  claim rules.broken_rule(walks, campaign, result) is none

  plan = unchecked_plan(walks, campaign)
  if rules.broken_rule(walks, campaign, plan) is some(rule) {
    panic("the plan breaks a rule: {rule}")
  }

  plan
}

// The claims are here, and not on `make_plan`, so that they can't lean on its check.
fn unchecked_plan(walks: Sidewalks, campaign: Campaign) -> Plan {
  claim selection.is_sound(walks, campaign, result.selection.chosen)
  claim selection.is_complete(walks, campaign, result.selection.chosen, Set())
  claim result.selection.is_explained(walks, campaign)

  // Each chosen side is delivered exactly once, and no other side is.
  claim every side: Side {
    result.routes.sum(route => route.times_delivered(side))
      == Int(result.selection.chosen.has(side))
  }

  // Each route is one unbroken walk from the start and back, and crosses busy roads only at listed
  // crossings.
  claim every route in result.routes { route.is_loop(walks) }

  // No stretch between refills needs more than a bag.
  claim every route in result.routes {
    every leg in route.legs { mailboxes_served(walks.map, leg.moves) <= campaign.bag }
  }

  // There's a helper for each route.
  claim result.routes.size <= campaign.helpers

  chosen = selection.choose(walks, campaign)
  work = Workload(walks, chosen)
  first = Sharing { rounds: first_rounds(walks.map, work, campaign.helpers) }
  team = first.rounds.map(_ => Limits { bag: campaign.bag })
  drafts = annealing.improve(work, team, first, Set.of(chosen)).rounds
  proof same_sides(walks.map, work.visits, drafts)
  prove every side: Side { visits_to(work.visits, side) == chosen.count_of(side) }

  var routes = List<Route>()
  for at, round in drafts {
    invariant every side: Side {
      routes.sum(route => route.times_delivered(side))
        == drafts[..at].sum(done => visits_to(done, side))
    }

    if not round.is_empty() { routes.push(route_for(walks, work, at, campaign.bag, round)) }
  }

  Plan { selection: selection.explain(walks, campaign, chosen), routes }
}

spec fn visits_to(visits: [Visit], side: Side) -> Int {
  visits.count(visit => visit.from.side() == side)
}

spec fn are_on(map: StreetMap, visits: [Visit]) -> Bool {
  every visit in visits { visit.is_on(map) }
}

fn first_rounds(map: StreetMap, work: Workload, helpers: Int) -> List<List<Visit>> {
  claim result.size <= helpers
  claim every delivery: Delivery {
    times_in_all(result, delivery) == times(work.visits, delivery)
  }

  share_out(map, work.visits, helpers).map(share => work.nearest_first(share))
}

// Cuts the area like a cake around the start, into slices of about equal effort.
fn share_out(map: StreetMap, visits: [Visit], helpers: Int) -> List<List<Visit>> {
  claim result.size <= helpers
  claim every delivery: Delivery { times_in_all(result, delivery) == times(visits, delivery) }

  var shares = List.filled(min(helpers, visits.size), List<Visit>()), done = 0
  total = visits.sum(visit => visit.effort())
  around = visits.sorted_by(visit => bearing(map, visit))
  for at, visit in around {
    invariant every delivery: Delivery {
      times_in_all(shares, delivery) == times(around[..at], delivery)
    }

    share = (done + visit.effort() / 2).mul_div(shares.size, total, :down)
      else panic("a part of the total is less than the total")
    shares[share].push(visit)
    done += visit.effort()
  }

  shares
}

// The angle at which the middle of a visit's block lies from the start.
fn bearing(map: StreetMap, visit: Visit) -> F64 {
  start = map.junctions[map.places[streets.start].junction]
  block = map.blocks[visit.from.block]
  first = start.heading_to(map.junctions[block.first])
  last = start.heading_to(map.junctions[block.last])
  F64(first.north + last.north).atan2(F64(first.east + last.east))
}

// Fills in the refills, and the walks between a round's deliveries.
fn route_for(walks: Sidewalks, work: Workload, helper: Size, bag: Int, round: [Visit]) -> Route {
  proved require not round.is_empty(), are_on(walks.map, round), work.start.place == streets.start
  claim result.helper == helper and result.is_loop(walks)
  claim every side: Side { result.times_delivered(side) == visits_to(round, side) }
  claim every leg in result.legs { mailboxes_served(walks.map, leg.moves) <= bag }

  trips = refills.cut_into_trips(work, bag, round)
  prove every trip in trips { are_on(walks.map, trip.visits) }
  var legs = List<Leg>()
  for at, trip in trips {
    invariant legs.size == at

    invariant every side: Side {
      legs.sum(leg => times_delivered(leg.moves, side))
        == visits_to(trips[..at].flat_map(done => done.visits), side)
    }

    legs.push(leg_for(walks, trip))
  }

  Route { helper, legs }
}

fn leg_for(walks: Sidewalks, trip: Trip) -> Leg {
  proved require are_on(walks.map, trip.visits)
  claim result.from == trip.from.place and result.to == trip.to.place and result.is_walk(walks)
  claim every side: Side {
    times_delivered(result.moves, side) == visits_to(trip.visits, side)
  }

  claim mailboxes_served(walks.map, result.moves) == load(trip.visits)

  origin = walks.corner_of(walks.map.places[trip.from.place])
  var moves = List<Move>(), corner = origin
  for at, visit in trip.visits {
    invariant walks.is_walk(origin, moves, corner)
    invariant every side: Side {
      times_delivered(moves, side) == visits_to(trip.visits[..at], side)
    }

    delivery = Move { from: visit.from, action: :deliver }
    walk_on(walks, edit moves, corner, walks.corner(delivery.from))
    moves.push(delivery)
    corner = walks.corner(delivery.to())
  }

  walk_on(walks, edit moves, corner, walks.corner_of(walks.map.places[trip.to.place]))
  Leg { from: trip.from.place, to: trip.to.place, moves }
}

fn walk_on(walks: Sidewalks, edit moves: List<Move>, from: Size, to: Size) {
  claim every origin: Size {
    if walks.is_walk(origin, old moves, from) { walks.is_walk(origin, moves, to) }
  }

  claim every side: Side {
    times_delivered(moves, side) == times_delivered(old moves, side)
  }

  claim mailboxes_served(walks.map, moves) == mailboxes_served(walks.map, old moves)

  walk = walks.shortest_walk(from, to) else panic("every chosen side and depot can be reached")
  prove every origin: Size {
    if walks.is_walk(origin, moves, from) { walks.is_walk(origin, moves + walk, to) }
  } by {
    walks_join(walks, origin, moves, from, walk, to)
  }

  moves.append(walk)
}
