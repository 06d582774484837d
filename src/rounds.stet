// The outline of a plan. A round is the list of visits that one helper makes, in order. The walks
// in between are left out, since each is just the shortest, and so are the refills.

import ./areas { half_value_metres }
import ./distances { Distances, Spot }
import ./effort
import ./sidewalks { Curb, Sidewalks, curb_of }
import ./streets { Side, StreetMap }

// The delivery of one chosen side, in one direction. `job` is the side's number among the chosen.
pub data Visit { job: Size, from: Curb, entry: Spot, exit: Spot, metres: Int, leaflets: Int }

// What a visit delivers, whichever way it's walked.
pub data Delivery { side: Side, leaflets: Int }

// Whether its side is on the map, and it has the right number of leaflets for that side.
pub spec fn Visit.is_on(self, map: StreetMap) -> Bool {
  @from.block < map.blocks.size and @leaflets == map.takers(@from.side())
}

pub spec fn times(visits: [Visit], delivery: Delivery) -> Int {
  visits.count(visit => visit.from.side() == delivery.side and visit.leaflets == delivery.leaflets)
}

pub spec fn times_in_all(rounds: [List<Visit>], delivery: Delivery) -> Int {
  rounds.sum(round => times(round, delivery))
}

// A place to fill a bag that can be reached from the start.
pub data Depot { place: Size, spot: Spot }

// The work to be done.
pub data Workload {
  visits: List<Visit>,  // By job.
  start: Depot,
  nearby_depots: List<List<Depot>>,  // By spot, for the start and the ends of the visits.
  distances: Distances,
}

const nearby_depot_count = 3

pub fn Workload.new(walks: Sidewalks, chosen: [Side]) -> Workload {
  claim result.start.place == streets.start
  claim result.visits.map(visit => visit.from.side()) == chosen
  claim every visit in result.visits { visit.is_on(walks.map) }

  // The table of distances grows with the work, and not with the map or its boxes.
  claim result.distances.spot_count <= 8 * chosen.size + 4

  map = walks.map
  var ends: List<Size> = [walks.start_corner()]
  for side in chosen {
    for end in streets.End.all { ends.push(walks.corner(curb_of(side, end))) }
  }

  stops = Set.of(ends).keys()
  nearby = nearby_places(walks, stops)
  place_corners = map.places.map(place => walks.corner_of(place))
  var corners = copy stops
  for at, places in nearby {
    invariant corners.size <= stops.size + nearby_depot_count * at

    corners.append(places.map(place => place_corners[place]))
  }

  distances = Distances(walks, corners)
  visits = List.filled_by(chosen.size, job => {
    side = chosen[job]
    Visit {
      job,
      from: curb_of(side, :first),
      entry: distances.spot(walks.corner(curb_of(side, :first))),
      exit: distances.spot(walks.corner(curb_of(side, :last))),
      metres: map.blocks[side.block].metres,
      leaflets: map.leaflets(side),
    }
  })

  nearby_depots = nearby.map(places => {
    places.map(place => Depot { place, spot: distances.spot(place_corners[place]) })
  })

  start = Depot { place: streets.start, spot: distances.spot(walks.start_corner()) }
  Workload { visits, start, nearby_depots, distances }
}

// For each of the corners, the few places that are the shortest walk from it, nearest first.
fn nearby_places(walks: Sidewalks, corners: [Size]) -> List<List<Size>> {
  claim result.size == corners.size
  claim every places in result { places.size <= nearby_depot_count }

  reached = walks.corners_reached(walks.start_corner())
  var places_by_corner = List.filled(walks.corner_count, List<Size>()), depot_count = 0
  for number, place in walks.map.places {
    places_by_corner[walks.corner_of(place)].push(number)
    if reached.has(walks.corner_of(place)) { depot_count += 1 }
  }

  var searches = List.filled(corners.size, List<(Int, Size)>())
  searches.parallel_each((index, edit found) => {
    walks.explore([corners[index]], (corner, metres) => {
      for place in places_by_corner[corner] { found.push((metres, place)) }
      found.size < min(nearby_depot_count, depot_count)
    })
  })

  searches.map(found => found.sorted().first_items(nearby_depot_count).map(((_, place)) => place))
}

pub fn Visit.reversed(self) -> Visit {
  Visit { ..self, from: Curb { ..@from, end: @from.end.other() }, entry: @exit, exit: @entry }
}

pub fn Visit.effort(self) -> Int { @metres + effort.per_leaflet * @leaflets }

// What some visits count for when there isn't time for all, in thousandths of a leaflet that's
// delivered at the start.
pub fn Workload.value(self, visits: [Visit]) -> Int {
  visits.sum(visit => {
    from_start = @metres_via(visit.entry, @start, visit.exit) / 2
    (1000 * visit.leaflets * half_value_metres).ceil_div(half_value_metres + from_start)
  })
}

// The depot that's least out of the way between two spots, of those that are near either.
pub fn Workload.depot_between(self, from: Spot, to: Spot) -> Depot {
  var best = @start, least = @metres_via(from, @start, to)
  for spot in [from, to] {
    for depot in @nearby_depots[spot] {
      metres = @metres_via(from, depot, to)
      if metres < least {
        best = depot
        least = metres
      }
    }
  }

  best
}

pub fn Workload.metres_via(self, from: Spot, depot: Depot, to: Spot) -> Int {
  @distances.between(depot.spot, from) + @distances.between(depot.spot, to)
}

// The walk to whichever end of a visit's side is nearer.
pub fn Workload.metres_to(self, from: Spot, visit: Visit) -> Int {
  min(@distances.between(from, visit.entry), @distances.between(from, visit.exit))
}

// Orders the visits by always going on to the nearest that's left.
pub fn Workload.nearest_first(self, take visits: List<Visit>) -> List<Visit> {
  claim every delivery: Delivery { times(result, delivery) == times(old visits, delivery) }

  var round = List<Visit>(), spot = @start.spot
  loop {
    invariant every delivery: Delivery {
      times(round, delivery) + times(visits, delivery) == times(old visits, delivery)
    }

    nearest = visits.find_min_by(visit => @metres_to(spot, visit)) else return round
    visit = visits.remove(nearest)
    is_backward = @distances.between(spot, visit.exit) < @distances.between(spot, visit.entry)
    round.push(if is_backward { visit.reversed() } else { visit })
    spot = round[round.size - 1].exit
  }
}
