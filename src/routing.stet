// Turns rounds into routes, move by move.

part proofs/routing

import ./campaign { Limits }
import ./plan { Leg, Route, mailboxes_served, times_delivered }
import ./refills { Trip, load }
import ./rounds { Delivery, Visit, Workload, times, times_in_all }
import ./sidewalks { Move, Sidewalks, walks_join }
import ./streets { Side, StreetMap }

// A route for each helper whose round isn't empty. `team` and `rounds` are by helper.
pub fn routes_for(
  walks: Sidewalks,
  work: Workload,
  team: [Limits],
  rounds: [List<Visit>],
) -> List<Route> {
  proved require work.start.place == streets.start,
    every round in rounds { are_on(walks.map, round) }
  claim every side: Side {
    result.sum(route => route.times_delivered(side)) == rounds.sum(round => visits_to(round, side))
  }

  claim every route in result { route.is_loop(walks) }
  claim every route in result {
    route.helper < team.size and every leg in route.legs {
      mailboxes_served(walks.map, leg.moves) <= team[route.helper].bag
    }
  }

  claim result.size <= rounds.size and every i, route in result {
    every j in 0..i { result[j].helper < route.helper }
  }

  var routes = List<Route>()
  for helper, round in rounds {
    if not round.is_empty() {
      routes.push(route_for(walks, work, helper, team[helper].bag, round))
    }
  }

  routes
}

// Fills in the refills, and the walks between a round's deliveries.
fn route_for(walks: Sidewalks, work: Workload, helper: Size, bag: Int, round: [Visit]) -> Route {
  proved require not round.is_empty(), are_on(walks.map, round), work.start.place == streets.start
  claim result.helper == helper and result.is_loop(walks)
  claim every side: Side { result.times_delivered(side) == visits_to(round, side) }
  claim every leg in result.legs { mailboxes_served(walks.map, leg.moves) <= bag }

  trips = refills.cut_into_trips(work, bag, round)
  prove every trip in trips { are_on(walks.map, trip.visits) }
  var legs = List<Leg>()
  for at, trip in trips {
    invariant every side: Side {
      legs.sum(leg => times_delivered(leg.moves, side))
        == visits_to(trips[..at].flat_map(done => done.visits), side)
    }

    legs.push(leg_for(walks, trip))
  }

  Route { helper, legs }
}

fn leg_for(walks: Sidewalks, trip: Trip) -> Leg {
  proved require are_on(walks.map, trip.visits)
  claim result.from == trip.from.place and result.to == trip.to.place and result.is_walk(walks)
  claim every side: Side {
    times_delivered(result.moves, side) == visits_to(trip.visits, side)
  }

  claim mailboxes_served(walks.map, result.moves) == load(trip.visits)

  origin = walks.corner_of(walks.map.places[trip.from.place])
  var moves = List<Move>(), corner = origin
  for at, visit in trip.visits {
    invariant walks.is_walk(origin, moves, corner)
    invariant every side: Side {
      times_delivered(moves, side) == visits_to(trip.visits[..at], side)
    }

    delivery = Move { from: visit.from, action: :deliver }
    walk_on(walks, edit moves, corner, walks.corner(delivery.from))
    moves.push(delivery)
    corner = walks.corner(delivery.to())
  }

  walk_on(walks, edit moves, corner, walks.corner_of(walks.map.places[trip.to.place]))
  Leg { from: trip.from.place, to: trip.to.place, moves }
}

fn walk_on(walks: Sidewalks, edit moves: List<Move>, from: Size, to: Size) {
  claim every origin: Size {
    if walks.is_walk(origin, old moves, from) { walks.is_walk(origin, moves, to) }
  }

  claim every side: Side {
    times_delivered(moves, side) == times_delivered(old moves, side)
  }

  claim mailboxes_served(walks.map, moves) == mailboxes_served(walks.map, old moves)

  walk = walks.shortest_walk(from, to) else panic("every chosen side and depot can be reached")
  prove every origin: Size {
    if walks.is_walk(origin, moves, from) { walks.is_walk(origin, moves + walk, to) }
  } by {
    walks_join(walks, origin, moves, from, walk, to)
  }

  moves.append(walk)
}

// ## Terms for the claims

pub spec fn visits_to(visits: [Visit], side: Side) -> Int {
  visits.count(visit => visit.from.side() == side)
}

pub spec fn are_on(map: StreetMap, visits: [Visit]) -> Bool {
  every visit in visits { visit.is_on(map) }
}
