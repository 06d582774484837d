// A rough sharing of the work, for the search to begin from.

import ./annealing { Sharing }
import ./free_time { Day }
import ./plan { Route }
import ./refills
import ./rounds { Delivery, Visit, Workload, times, times_in_all }
import ./streets { StreetMap }

// Each helper keeps what's on their `earlier` route, and goes on to as much of a slice of the new
// work as their limits allow.
pub fn sketch(map: StreetMap, work: Workload, days: [Day], earlier: [Route]) -> Sharing {
  claim result.rounds.size == days.size
  claim every delivery: Delivery { result.times(delivery) == times(work.visits, delivery) }

  var rounds = List.filled(days.size, List<Visit>()), fresh = copy work.visits
  for route in earlier {
    invariant every delivery: Delivery {
      times_in_all(rounds, delivery) + times(fresh, delivery) == times(work.visits, delivery)
    }

    rounds[route.helper].append(take_visits_on(route, edit fresh))
  }

  slices = share_out(map, fresh, quotas(days, fresh))
  var sharing = Sharing { rounds }
  for helper, slice in slices {
    invariant every delivery: Delivery {
      sharing.times(delivery) + times_in_all(slices[helper..], delivery)
        == times(work.visits, delivery)
    }

    round = replace(edit sharing.rounds[helper], []) + work.nearest_first(slice)
    sharing.rounds[helper] = cut_short(work, days[helper], round, edit sharing.waiting)
  }

  sharing
}

// Takes out the visits that a route makes, and gives them its order and directions.
fn take_visits_on(route: Route, edit visits: List<Visit>) -> List<Visit> {
  claim every delivery: Delivery {
    times(result, delivery) + times(visits, delivery) == times(old visits, delivery)
  }

  var round = List<Visit>()
  for move in route.legs.flat_map(leg => leg.moves).filter(move => move.action is :deliver) {
    at = visits.find_where(visit => visit.from.side() == move.from.side()) else continue
    visit = visits.remove(at)
    round.push(if visit.from == move.from { visit } else { visit.reversed() })
  }

  round
}

// How much of the visits' effort each helper should get. The parts are equal, except that the
// others take what a helper with a short day can't.
fn quotas(days: [Day], visits: [Visit]) -> List<Int> {
  claim result.size == days.size

  total = visits.sum(visit => visit.effort())
  var rooms = days.map(day => day.spare_effort() else total), needed = 0
  for edit room in rooms {
    if needed == visits.size { room = 0 } else if room > 0 { needed += 1 }
  }

  var left = total
  for at, room in rooms.sorted() {
    level = left.ceil_div(rooms.size - at)
    if room >= level { return rooms.map(other => min(other, level)) }
    left -= room
  }

  rooms
}

// Cuts the area like a cake around the start, into slices whose efforts are in proportion to the
// quotas.
fn share_out(map: StreetMap, visits: [Visit], quotas: [Int]) -> List<List<Visit>> {
  claim result.size == quotas.size
  claim every delivery: Delivery { times_in_all(result, delivery) == times(visits, delivery) }

  var shares = List.filled(quotas.size, List<Visit>()), done = 0, share = 0, quotas_passed = 0
  (total, all_quotas) = (visits.sum(visit => visit.effort()), quotas.sum())
  around = visits.sorted_by(visit => bearing(map, visit))
  for at, visit in around {
    invariant every delivery: Delivery {
      times_in_all(shares, delivery) == times(around[..at], delivery)
    }

    middle = (done + visit.effort() / 2).mul_div(all_quotas, total, :down)
      else panic("a part of the total is less than the total")
    while middle >= quotas_passed + quotas[share] {
      quotas_passed += quotas[share]
      share += 1
    }

    shares[share].push(visit)
    done += visit.effort()
  }

  shares
}

// The angle at which the middle of a visit's block lies from the start.
fn bearing(map: StreetMap, visit: Visit) -> F64 {
  start = map.junctions[map.places[streets.start].junction]
  block = map.blocks[visit.from.block]
  first = start.heading_to(map.junctions[block.first])
  last = start.heading_to(map.junctions[block.last])
  F64(first.north + last.north).atan2(F64(first.east + last.east))
}

// Returns the part of a round that a helper can carry and has time for. The rest has to wait.
fn cut_short(work: Workload, day: Day, round: [Visit], edit waiting: List<Visit>) -> List<Visit> {
  claim every delivery: Delivery {
    times(result, delivery) + times(waiting, delivery)
      == times(round, delivery) + times(old waiting, delivery)
  }

  waiting.append(round.filter(visit => visit.leaflets > day.limits.bag))
  var kept = round.filter(visit => visit.leaflets <= day.limits.bag)
  while refills.takes_too_long(work, day.limits, kept) {
    waiting.push(kept.pop() else panic("an empty round takes no time"))
  }

  kept
}
