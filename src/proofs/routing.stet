// Rounds that make the same deliveries visit the same sides, with the right leaflets for each.

part of routing

pub proof fn same_sides(map: StreetMap, visits: [Visit], rounds: [List<Visit>]) {
  require are_on(map, visits)
  require every delivery: Delivery { times_in_all(rounds, delivery) == times(visits, delivery) }
  claim every round in rounds { are_on(map, round) }
  claim every side: Side {
    rounds.sum(round => visits_to(round, side)) == visits_to(visits, side)
  }

  prove every round in rounds {
    every visit in round { visit.is_on(map) }
  } by {
    delivery = Delivery { side: visit.from.side(), leaflets: visit.leaflets }
    prove times(round, delivery) > 0
    prove times_in_all(rounds, delivery) > 0
    prove times(visits, delivery) > 0
  }

  prove every side: Side {
    rounds.sum(round => visits_to(round, side)) == visits_to(visits, side)
  } by {
    delivery = Delivery { side, leaflets: map.takers(side) }
    prove visits_to(visits, side) == times(visits, delivery)
    prove every round in rounds { visits_to(round, side) == times(round, delivery) }
    prove rounds.sum(round => visits_to(round, side)) == times_in_all(rounds, delivery)
  }
}
