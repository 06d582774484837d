import ./map_file
import ./towns

test "the table has the lengths of the shortest walks, which are the same both ways" (seed: Int) {
  walks = Sidewalks(map_file.parse(towns.random_town(seed, 3)))
  from_start = walks.metres_from(walks.corner_of(walks.map.places[0]))
  var corners = List<Size>()
  for corner, metres in from_start {
    if metres is not none and (corner % 3 == 0 or metres == 0) { corners.push(corner) }
  }

  distances = Distances(walks, corners + corners)
  for from in corners {
    for to in corners {
      moves = walks.shortest_walk(to, from) else panic("both can be reached")
      metres = moves.sum(move => move.metres(walks.map))
      expect distances.between(distances.spot(from), distances.spot(to)) == metres
    }
  }
}
