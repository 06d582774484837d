import random
import ./map_file
import ./sidewalks { Action, Sidewalks, curb_of }
import ./streets { End, Hand }
import ./towns
import ./walker { Walker }

// Elm Street runs north, past Ash Road and over High Street, and then bends to a dead end.
const elm_street = """
  junction foot 0 0
  junction ash 0 100
  junction high 0 200
  junction "the bend" 0 300
  junction head 70 370
  junction ash-end -100 100
  junction high-west -100 200
  junction high-east 100 200
  street "Elm Street" foot ash 100 left 10 no-ads 1 right 3
  street "Elm Street" high ash 110 left 4 right 20 no-ads 2
  street "Elm Street" high "the bend" 100 left 1 right 1
  street "Elm Street" "the bend" head 100 left 1 right 1
  street "Ash Road" ash ash-end 100 left 1 right 1
  street "High Street" high high-west 100 left 1 right 1 busy
  street "High Street" high high-east 100 left 1 right 1 busy
  crossing high toward high-west
  start Home foot west
  refill Shop high north-east
  """

fn step(action: Action, block: Size, end: End, hand: Hand) -> Move {
  Move { from: Curb { block, end, hand }, action }
}

fn spoken(moves: [Move], map: Str = elm_street) -> List<Text> {
  for_moves(map_file.parse(map), moves).map(each_one => "{each_one.kind}: {each_one.words}")
}

test "a delivery carries on over a quiet street, but stops at a busy one" {
  expect spoken([
    step(:deliver, 0, :first, :left),
    step(:cross, 4, :first, :left),
    step(:deliver, 1, :last, :right),
    step(:cross, 5, :first, :left),
    step(:deliver, 2, :first, :left),
  ])
    == [
      "deliver: From here, go north along Elm Street, west side, for 210 m to High Street, "
        + "crossing Ash Road. 27 leaflets, on your left. Skip 3 no-ads mailboxes.",
      "busy_crossing: Keep straight on and cross High Street at the safe crossing, "
        + "to the north-west corner.",
      "deliver: Keep straight on and go north along Elm Street, west side, for 100 m to the bend. "
        + "1 leaflet, on your left.",
    ]
}

test "walking and delivering are never in the same direction" {
  expect spoken([step(:walk, 0, :first, :right), step(:deliver, 1, :last, :left)]) == [
    "walk: From here, go north along Elm Street, east side, for 100 m to Ash Road.",
    "deliver: Keep straight on and go north along Elm Street, east side, for 110 m to High Street. "
      + "4 leaflets, on your right.",
  ]
}

test "a bend, a dead end and doubling back" {
  expect spoken([
    step(:walk, 2, :first, :left),
    step(:walk, 3, :first, :left),
    step(:cross, 3, :last, :left),
    step(:walk, 3, :last, :right),
    step(:walk, 3, :first, :right),
  ])[1..]
    == [
      "walk: Bear right and go north-east along Elm Street, north-west side, for 100 m to its end.",
      "walk: Turn right and cross Elm Street to its south-east side.",
      "walk: Turn right and go south-west along Elm Street, south-east side, for 100 m to the bend.",
      "walk: Turn around and go north-east along Elm Street, south-east side, for 100 m to its end.",
    ]
}

test "a place is described by its streets" {
  map = map_file.parse(elm_street)
  expect place_words(map, map.places[0]) == "Home (Elm Street, west of foot)"
  expect place_words(map, map.places[1]) == "Shop (north-east corner of Elm Street and High Street)"
}

test "a bend to the right is to the left on the way back" {
  expect spoken([step(:walk, 3, :last, :right), step(:walk, 2, :last, :right)])[1]
    == "walk: Bear left and go south along Elm Street, east side, for 100 m to High Street."
}

// Mill Lane leaves High Street at a narrow angle, so north-east of the fork is over High Street.
const narrow_fork = """
  junction fork 0 0
  junction mill 100 0
  junction high-east 100 30
  junction high-west -100 -30
  street "Mill Lane" fork mill 100 left 1 right 1
  street "High Street" fork high-east 100 left 1 right 1 busy
  street "High Street" fork high-west 100 left 1 right 1 busy
  start Home fork south
  """

test "nobody is sent to a corner that's beyond the next road" {
  expect spoken([step(:cross, 0, :first, :right), step(:cross, 0, :first, :left)], narrow_fork) == [
    "walk: From here, cross Mill Lane just east of the junction, to its north side.",
    "walk: Turn around and cross Mill Lane to the south-east corner.",
  ]
}

test "where a street forks, the directions say which branch to take" {
  map = """
    junction foot 0 0
    junction fork 0 100
    junction left -20 200
    junction right 20 200
    street Elm foot fork 100 left 1 right 1
    street Elm fork left 100 left 1 right 1
    street Elm fork right 100 left 1 right 1
    start Home foot west
    """
  moves = [
    step(:walk, 0, :first, :left),
    step(:cross, 1, :first, :left),
    step(:walk, 2, :first, :left),
  ]
  expect spoken(moves, map) == [
    "walk: From here, go north along Elm, west side, for 100 m to fork.",
    "walk: Turn right and cross Elm just north of the junction, to its east side.",
    "walk: Turn left and go north along Elm, west side, for 100 m to its end.",
  ]
}

test "where a street stops being busy, the directions say which part to cross" {
  map = """
    junction west -100 0
    junction middle 0 0
    junction east 100 0
    street High west middle 100 left 1 right 1 busy
    street High middle east 100 left 1 right 1
    start Home middle south
    """
  expect spoken([step(:cross, 1, :first, :right)], map)
    == ["walk: From here, cross High just east of the junction, to its north side."]
}

// An aimless walk from the start and back, which takes turns that no short route would.
fn stroll(walks: Sidewalks, seed: Int) -> List<Move> {
  var rng = random.new(seed), moves = List<Move>(), corner = walks.start_corner()
  curbs = walks.map.sides().flat_map(side => End.all.map(end => curb_of(side, end)))
  for _ in 0..150 {
    from = rng.choice(curbs.filter(curb => walks.corner(curb) == corner))
      else panic("every corner has a sidewalk")
    block = walks.map.blocks[from.block]
    may_cross = not block.is_busy or block.crossings.has(from.end)
    move = Move { from, action: if may_cross and rng.chance(0.5) { :cross } else { :walk } }
    moves.push(move)
    corner = walks.corner(move.to())
  }

  moves + (walks.shortest_walk(corner, walks.start_corner()) else panic("there's a way back"))
}

fn follow_a_stroll(town: Str, seed: Int) {
  walks = Sidewalks(map_file.parse(town))
  var walker = Walker(town)
  for direction in for_moves(walks.map, stroll(walks, seed)) {
    walker.obey("{if direction.kind is :busy_crossing { "(!)" } else { "" }} {direction.words}")
  }

  expect walker.at == walker.town.start()
}

type TownSize = Int where 2 <= it <= 5

test "at any angle, the directions are true and can be taken only one way" (
  seed: Int,
  size: TownSize,
) {
  follow_a_stroll(towns.crooked_town(seed, size), seed)
  follow_a_stroll(towns.random_town(seed, size), seed)
}

test "a stroll that once took the wrong branch of a fork" {
  follow_a_stroll(towns.crooked_town(81604378747, 5), 81604378747)
}
