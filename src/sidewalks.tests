import ./compass { Point }
import ./map_file
import ./survey { Corner, Sidewalk, Survey }
import ./towns

// Block 0 is High Street, from the west to the middle.
const west_arm = """
  junction middle 0 0
  junction west -100 0
  junction east 100 0
  junction north 0 100
  junction south 0 -100
  street High west middle 100 left 1 right 1 busy
  start Home west north
  """

const side_streets = """
  street Elm middle north 100 left 1 right 1
  street Elm middle south 100 left 1 right 1
  """

const east_arm = "street High middle east 100 left 1 right 1 busy"

// The length of the shortest walk from High Street's north side to its south side, in the middle.
fn metres_to_get_across(lines: [Str]) -> Int? {
  walks = Sidewalks(map_file.parse("{west_arm}\n{lines.join("\n")}"))
  north = walks.corner(Curb { block: 0, end: :last, hand: :left })
  south = walks.corner(Curb { block: 0, end: :last, hand: :right })
  moves = try walks.shortest_walk(north, south)
  moves.sum(move => move.metres(walks.map))
}

test "a busy road is crossed only where a crossing is listed" {
  expect metres_to_get_across([side_streets, east_arm]) is none
  expect metres_to_get_across([side_streets, east_arm, "crossing middle toward west"]) == 20
  expect metres_to_get_across([side_streets, east_arm, "crossing middle toward east"]) == 40
  expect metres_to_get_across([side_streets, east_arm, "crossing west toward middle"]) == 220
}

test "nobody walks around the end of a busy road that leaves the map" {
  expect metres_to_get_across([]) is none
  expect metres_to_get_across([side_streets]) is none
  expect metres_to_get_across([side_streets, "crossing middle toward west"]) == 20
}

test "a road can be crossed where it stops being busy" {
  expect metres_to_get_across(["street High middle east 100 left 1 right 1"]) == 10
}

test "the sides of two streets meet at the corner between them" {
  walks = Sidewalks(map_file.parse("{west_arm}\n{side_streets}\n{east_arm}"))
  north_of_high = walks.corner(Curb { block: 0, end: :last, hand: :left })
  expect north_of_high == walks.corner(Curb { block: 1, end: :first, hand: :left })
  expect north_of_high != walks.corner(Curb { block: 1, end: :first, hand: :right })
  expect walks.corner_count == 4 + 4 * 2
}

test "a crossing heads for the other side" {
  map = map_file.parse(west_arm)
  from = Curb { block: 0, end: each(End.all), hand: :left }
  expect Move { from, action: :cross }.heading(map).nearest_point() == :south
}

test "a place is at the corner that its compass point names" {
  (corner, block, end, hand) = each(
    (Point.north_west, 0, End.last, Hand.left),
    (Point.south_west, 0, End.last, Hand.right),
    (Point.north_east, 3, End.first, Hand.left),
    (Point.south_east, 3, End.first, Hand.right),
  )
  walks = Sidewalks(map_file.parse("{west_arm}\n{side_streets}\n{east_arm}"))
  place = Place { name: "Shop", junction: 0, corner }
  expect walks.corner_of(place) == walks.corner(Curb { block, end, hand })
}

type TownSize = Int where 2 <= it <= 5

// Each curb and place of a town, with the number of its corner and the corner that it's really at.
fn corners_of(text: Str) -> List<(Size, Corner)> {
  walks = Sidewalks(map_file.parse(text))
  town = Survey(text)
  var corners = walks.map.places.map(place => (walks.corner_of(place), town.place(place.name)))
  for side in walks.map.sides() {
    block = walks.map.blocks[side.block]
    road = town.roads_at(walks.map.junctions[block.first].name)
        .first_where(road => road.to == walks.map.junctions[block.last].name)
      else panic("the survey has every block")
    sidewalk = Sidewalk { road, is_left: side.hand is :left }
    corners.push((walks.corner(curb_of(side, :first)), town.near_end(sidewalk)))
    corners.push((walks.corner(curb_of(side, :last)), town.far_end(sidewalk)))
  }

  corners
}

test "at any angle, sidewalks and places share a corner just if no road is between them" (
  seed: Int,
  size: TownSize,
) {
  pairs = Set.of(corners_of(towns.crooked_town(seed, size))).keys()
  expect Set.of(pairs.map(pair => pair.0)).size == pairs.size
  expect Set.of(pairs.map(pair => pair.1)).size == pairs.size
}

test "the crooked towns have bends, dead ends, narrow forks and junctions of many streets" {
  var arm_counts = Set<Int>(), has_narrow_fork = false
  for seed in 0..20 {
    map = map_file.parse(towns.crooked_town(seed, 4))
    for junction in map.junctions {
      arm_counts.add(junction.arms.size)
      ways = junction.arms.map(arm => map.heading(arm))
      has_narrow_fork =
        has_narrow_fork or ways.any(a => ways.any(b => a != b and a.turn_to(b) is :straight))
    }
  }

  expect has_narrow_fork and [1, 2, 3, 4, 5, 6, 7].all(count => arm_counts.has(count))
}

test "a walk is the one that the graph's own search finds" (seed: Int, size: TownSize) {
  walks = Sidewalks(map_file.parse(towns.crooked_town(seed, size)))
  for corner in 0..walks.corner_count {
    path = walks.network.shortest_path(walks.start_corner(), corner, walks.costs)
    expect walks.shortest_walk(walks.start_corner(), corner)
      == path.map(found => found.edges.map(edge => walks.moves[edge]))
  }
}
