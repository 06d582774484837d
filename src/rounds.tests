import ./towns

test "distances aren't worked out between boxes that are far from the work" {
  var boxes = ""
  for east in 0..20 {
    for north in 0..20 {
      boxes.add("refill Box{east}.{north} {east}.{north} north-east\n")
    }
  }

  work = Workload(towns.even_town(20, boxes), [Side { block: 0, hand: :left }], 50)
  expect work.distances.spot_count < 10
}
