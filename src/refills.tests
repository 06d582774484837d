import random
import ./campaign { Campaign }
import ./map_file
import ./selection
import ./sidewalks { Sidewalks }
import ./towns

type Bag = Int where 10 <= it <= 90

// Tries every way to cut up the rest of a round, for a helper at `spot` with `room` leaflets in
// hand.
fn least_by_trial(work: Workload, bag: Int, rest: [Visit], spot: Size, room: Int) -> Int {
  visit = rest.first() else return work.distances.between(spot, work.start.spot)
  refilling = effort.per_bag
    + visit.effort()
    + work.metres_via(spot, work.depot_between(spot, visit.entry), visit.entry)
    + least_by_trial(work, bag, rest[1..], visit.exit, bag - visit.leaflets)
  if visit.leaflets > room { return refilling }
  going_on = work.distances.between(spot, visit.entry)
    + visit.effort()
    + least_by_trial(work, bag, rest[1..], visit.exit, room - visit.leaflets)
  min(refilling, going_on)
}

fn trip_effort(work: Workload, trip: Trip) -> Int {
  var total = effort.per_bag, spot = trip.from.spot
  for visit in trip.visits {
    total += work.distances.between(spot, visit.entry) + visit.effort()
    spot = visit.exit
  }

  total + work.distances.between(spot, trip.to.spot)
}

test "no other way to cut a round into bags is less effort" (seed: Int, bag: Bag) {
  walks = Sidewalks(map_file.parse(towns.random_town(seed, 3)))
  chosen = selection.choose(walks, Campaign { leaflets: 1000, helpers: 1, bag, worth: 100 })
  work = Workload(walks, chosen)
  var rng = random.new(seed)
  round = rng.sample(work.visits, 9)

  trips = cut_into_trips(work, bag, round)
  expect trips.flat_map(trip => trip.visits) == round
  expect trips.all(trip => trip.visits.sum(visit => visit.leaflets) <= bag)

  least = least_by_trial(work, bag, round, work.start.spot, 0)
  expect trips.sum(trip => trip_effort(work, trip)) == least
  expect round_effort(work, bag, round) == least
}
