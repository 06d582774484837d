// The outline of a plan: which sides each helper delivers, in what order, and where they refill.
// The walks in between are left out, since each is just the shortest.

import ./distances { Distances, Spot }
import ./effort
import ./sidewalks { Curb, Sidewalks, curb_of }
import ./streets { Side }

// The delivery of one chosen side, in one direction. `job` is the side's number among the chosen.
pub data Visit { job: Size, from: Curb, entry: Spot, exit: Spot, metres: Int, leaflets: Int }

// A place to fill a bag that can be reached from the start.
pub data Depot { place: Size, spot: Spot }

// One bagful. It begins at its depot, and ends at the next trip's, or else at the start.
pub data Trip { depot: Depot, visits: List<Visit> = [] }

// One helper's trips. The first begins at the start.
pub data Round { trips: List<Trip> = [] }

// The work to be done. `visits` has one for each job, and `depots` begins with the start.
pub data Workload { visits: List<Visit>, depots: List<Depot>, distances: Distances, bag: Int }

pub fn Workload.new(walks: Sidewalks, chosen: [Side], bag: Int) -> Workload {
  map = walks.map
  from_start = walks.metres_from(walks.corner_of(map.places[streets.start]))
  place_corners = map.places.map(place => walks.corner_of(place))
  var corners = place_corners.filter(corner => from_start[corner] is not none)
  for side in chosen {
    for end in streets.End.all { corners.push(walks.corner(curb_of(side, end))) }
  }

  distances = Distances(walks, corners)
  var depots = List<Depot>()
  for place, corner in place_corners {
    if from_start[corner] is not none { depots.push(Depot { place, spot: distances.spot(corner) }) }
  }

  visits = List.filled_by(chosen.size, job => {
    side = chosen[job]
    Visit {
      job,
      from: curb_of(side, :first),
      entry: distances.spot(walks.corner(curb_of(side, :first))),
      exit: distances.spot(walks.corner(curb_of(side, :last))),
      metres: map.blocks[side.block].metres,
      leaflets: map.leaflets(side),
    }
  })

  Workload { visits, depots, distances, bag }
}

pub fn Workload.start(self) -> Depot { @depots[0] }

pub fn Visit.reversed(self) -> Visit {
  Visit { ..self, from: Curb { ..@from, end: @from.end.other() }, entry: @exit, exit: @entry }
}

pub fn Visit.effort(self) -> Int { @metres + effort.per_leaflet * @leaflets }

pub fn Trip.leaflets(self) -> Int { @visits.sum(visit => visit.leaflets) }

// Where the trip with this number ends.
pub fn Workload.depot_after(self, round: Round, trip: Int) -> Depot {
  round.trips.get(trip + 1)?.depot else @start()
}

// The depot that's least out of the way between two spots.
pub fn Workload.depot_between(self, from: Spot, to: Spot) -> Depot {
  @depots.min_by(depot => @distances.between(from, depot.spot) + @distances.between(to, depot.spot))
    else panic("the start is a depot")
}

// Always goes on to the nearest side that's left, and refills when that one won't fit.
pub fn Workload.nearest_first(self, take visits: List<Visit>) -> Round {
  var round = Round {}, spot = @start().spot, room = 0
  loop {
    nearest = visits.find_min_by(visit => {
      min(@distances.between(spot, visit.entry), @distances.between(spot, visit.exit))
    }) else return round

    var visit = visits.remove(nearest)
    if @distances.between(spot, visit.exit) < @distances.between(spot, visit.entry) {
      visit = visit.reversed()
    }

    if visit.leaflets > room {
      depot = if round.trips.is_empty() { @start() } else { @depot_between(spot, visit.entry) }
      round.trips.push(Trip { depot })
      room = @bag
    }

    round.trips[round.trips.size - 1].visits.push(visit)
    room -= visit.leaflets
    spot = visit.exit
  }
}
