import random
import ./towns

test "distances aren't worked out between boxes that are far from the work" {
  var boxes = ""
  for east in 0..20 {
    for north in 0..20 {
      boxes.add("refill Box{east}.{north} {east}.{north} north-east\n")
    }
  }

  work = Workload(towns.even_town(20, boxes), [Side { block: 0, hand: :left }])
  expect work.distances.spot_count < 10
}

test "the boxes that are considered for a refill are the nearest" (seed: Int) {
  var rng = random.new(seed), boxes = ""
  for number in 0..rng.below(12) {
    boxes.add("refill Box{number} {rng.below(4)}.{rng.below(4)} south-west\n")
  }

  walks = towns.even_town(4, boxes)
  work = Workload(walks, rng.sample(walks.map.sides(), 3))
  for visit in work.visits + work.visits.map(visit => visit.reversed()) {
    metres = walks.metres_from(walks.corner(visit.from))
    places = List.filled_by(walks.map.places.size, place => {
      (metres[walks.corner_of(walks.map.places[place])] else panic("the town is quiet"), place)
    })

    found = work.nearby_depots[visit.entry].map(depot => {
      (work.distances.between(visit.entry, depot.spot), Int(depot.place))
    })

    expect found == places.sorted().first_items(nearby_depot_count)
  }
}
