// Makes a plan: chooses the sides, shares them out, and joins them into loops.

import ./annealing
import ./campaign { Campaign }
import ./plan { Leg, Plan, Route }
import ./refills
import ./rounds { Visit, Workload }
import ./rules
import ./selection
import ./sidewalks { Move, Sidewalks }
import ./streets { StreetMap }

pub fn make_plan(walks: Sidewalks, campaign: Campaign) -> Plan {
  claim rules.broken_rule(walks, campaign, result) is none

  picked = selection.choose(walks, campaign)
  work = Workload(walks, picked.chosen, campaign.bag)
  shares = share_out(walks.map, work.visits, campaign.helpers)
  drafts = annealing.improve(work, shares.map(share => work.nearest_first(share)))
  routes = drafts.filter(round => not round.is_empty()).map(round => route(walks, work, round))
  plan = Plan { selection: picked, routes }
  if rules.broken_rule(walks, campaign, plan) is some(rule) {
    panic("the plan breaks a rule: {rule}")
  }

  plan
}

// Cuts the area like a cake around the start, into slices of about equal effort.
fn share_out(map: StreetMap, visits: [Visit], helpers: Int) -> List<List<Visit>> {
  var shares = List.filled(min(helpers, visits.size), List<Visit>()), done = 0
  total = visits.sum(visit => visit.effort())
  for visit in visits.sorted_by(visit => bearing(map, visit)) {
    share = (done + visit.effort() / 2).mul_div(shares.size, total, :down)
      else panic("a part of the total is less than the total")
    shares[share].push(visit)
    done += visit.effort()
  }

  shares
}

// The angle at which the middle of a visit's block lies from the start.
fn bearing(map: StreetMap, visit: Visit) -> F64 {
  start = map.junctions[map.places[streets.start].junction]
  block = map.blocks[visit.from.block]
  first = start.heading_to(map.junctions[block.first])
  last = start.heading_to(map.junctions[block.last])
  F64(first.north + last.north).atan2(F64(first.east + last.east))
}

// Fills in the refills, and the walks between a round's deliveries.
fn route(walks: Sidewalks, work: Workload, round: [Visit]) -> Route {
  var legs = List<Leg>()
  for trip in refills.cut_into_trips(work, round) {
    var leg = Leg { from: trip.from.place, to: trip.to.place, moves: [] }
    var corner = walks.corner_of(walks.map.places[leg.from])
    for visit in trip.visits {
      delivery = Move { from: visit.from, action: :deliver }
      leg.moves.append(walk(walks, corner, walks.corner(delivery.from)))
      leg.moves.push(delivery)
      corner = walks.corner(delivery.to())
    }

    leg.moves.append(walk(walks, corner, walks.corner_of(walks.map.places[leg.to])))
    legs.push(leg)
  }

  Route { legs }
}

fn walk(walks: Sidewalks, from: Size, to: Size) -> List<Move> {
  walks.shortest_walk(from, to) else panic("every chosen side and depot can be reached")
}
