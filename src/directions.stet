// Puts a leg's moves into words.

import ./compass { Heading, Turn }
import ./sidewalks { Curb, Move }
import ./streets { Place, StreetMap }

pub type Kind = deliver | walk | busy_crossing

pub data Direction { kind: Kind, words: Text, leaflets: Int = 0 }

table turn_words(turn: Turn) -> Str {
  :straight   => "Keep straight on and"
  :bear_left  => "Bear left and"
  :left       => "Turn left and"
  :bear_right => "Bear right and"
  :right      => "Turn right and"
  :back       => "Turn around and"
}

pub fn for_moves(map: StreetMap, moves: [Move]) -> List<Direction> {
  var directions = List<Direction>(), at = 0
  while at < moves.size {
    move = moves[at]
    run = moves[at..at + run_size(map, moves[at..])]
    start = if at == 0 {
      "From here,"
    } else {
      turn_words(moves[at - 1].heading(map).turn_to(move.heading(map)))
    }

    directions.push(match move.action {
      :deliver => delivering(map, start, run)
      :walk => Direction { kind: :walk, words: "{start} {going(map, run)}" }
      :cross => Direction {
        kind: if map.blocks[move.from.block].is_busy { :busy_crossing } else { :walk },
        words: "{start} {crossing(map, move)}",
      }
    })

    at += run.size
  }

  directions
}

// How many moves the next direction covers. It goes on along a street for as long as nothing
// changes, even over quiet side streets. A busy crossing always gets a direction of its own, and so
// does one over a branch of the same street, which a helper might otherwise follow.
fn run_size(map: StreetMap, moves: [Move]) -> Int {
  if moves[0].action is :cross { return 1 }
  var size = 1
  loop {
    is_side_street = moves.get(size) is some(move)
      and move.action is :cross
      and not map.blocks[move.from.block].is_busy
      and street(map, move) != street(map, moves[0])
    next = if is_side_street { size + 1 } else { size }
    if next == moves.size or not carries_on(map, moves[size - 1], moves[next]) { return size }
    size = next + 1
  }
}

fn carries_on(map: StreetMap, last: Move, next: Move) -> Bool {
  next.action == last.action
    and street(map, next) == street(map, last)
    and next.from.houses() == last.from.houses()
    and last.heading(map).turn_to(next.heading(map)) is :straight
}

fn going(map: StreetMap, run: [Move]) -> Text {
  first = run[0]
  metres = run.filter(move => move.action is not :cross).sum(move => move.metres(map))
  crossed = run.filter(move => move.action is :cross).map(move => street(map, move))
  on_the_way = if crossed.is_empty() { "" } else { ", crossing {listed(crossed)}" }
  "go {point_word(first.heading(map))} along {street(map, first)}, "
    + "{point_word(toward_houses(map, first.from))} side, for {metres.with_commas()} m "
    + "to {landmark(map, run[run.size - 1].to())}{on_the_way}."
}

fn delivering(map: StreetMap, start: Str, run: [Move]) -> Direction {
  sides = run.filter(move => move.action is :deliver).map(move => move.from.side())
  leaflets = sides.sum(side => Int(map.leaflets(side)))
  refusing = sides.sum(side => Int(map.blocks[side.block].mailboxes(side.hand).refusing))
  var words = "{start} {going(map, run)} "
  words.add("{leaflets.with_noun("leaflet")}, on your {run[0].from.houses()}.")
  if refusing > 0 {
    words.add(" Skip {refusing.with_noun("no-ads mailbox", "no-ads mailboxes")}.")
  }

  Direction { kind: :deliver, words, leaflets }
}

fn crossing(map: StreetMap, move: Move) -> Text {
  block = map.blocks[move.from.block]
  how = if block.crossings.has(move.from.end) { " at the safe crossing," } else { "" }
  "cross {block.street}{how} {crossing_place(map, move)}."
}

// The street may leave this junction more than once, so this has to say which arm to cross.
fn crossing_place(map: StreetMap, move: Move) -> Text {
  block = map.blocks[move.from.block]
  junction = block.junction(move.from.end)
  arms = map.junctions[junction].arms
  along = map.heading(move.from.arm())
  across = move.heading(map)
  if arms.size <= 2 {
    // Either arm will do, unless the street is busy on only one of them.
    is_partly_busy = arms.any(arm => {
      map.blocks[arm.block].street == block.street
        and map.blocks[arm.block].is_busy != block.is_busy
    })

    if not is_partly_busy { return "to its {point_word(across)} side" }
  } else {
    // A sharp corner can't be named by a compass point, which would be beyond the next road.
    diagonal = Heading { east: along.east + across.east, north: along.north + across.north }
    corner = diagonal.nearest_point()
    is_sharp = map.spokes(junction).any(spoke => along.passes(spoke, corner.heading()))
    if not is_sharp { return "to the {corner.word} corner" }
  }

  "just {point_word(along)} of the junction, to its {point_word(across)} side"
}

// What a helper sees at this end of a block.
fn landmark(map: StreetMap, curb: Curb) -> Text {
  block = map.blocks[curb.block]
  junction = block.junction(curb.end)
  others = street_names(map, junction).filter(name => name != block.street)
  if not others.is_empty() { return listed(others) }
  if map.junctions[junction].arms.size == 1 { "its end" } else { map.junctions[junction].name }
}

// Such as "Library (north-east corner of Elm Street and Oak Road)".
pub fn place_words(map: StreetMap, place: Place) -> Text {
  names = street_names(map, place.junction)
  if names is [name] {
    return "{place.name} ({name}, {place.corner.word} of {map.junctions[place.junction].name})"
  }

  "{place.name} ({place.corner.word} corner of {listed(names)})"
}

fn street_names(map: StreetMap, junction: Size) -> List<Text> {
  Set.of(map.junctions[junction].arms.map(arm => map.blocks[arm.block].street)).keys()
}

fn street(map: StreetMap, move: Move) -> Text { map.blocks[move.from.block].street }

fn toward_houses(map: StreetMap, curb: Curb) -> Heading {
  along = map.heading(curb.arm())
  if curb.houses() is :left { along.turned_left() } else { along.turned_right() }
}

fn point_word(heading: Heading) -> Str { heading.nearest_point().word }

fn listed(names: [Text]) -> Text {
  last = names.size - 1
  if last == 0 { names[0] } else { "{names[..last].join(", ")} and {names[last]}" }
}
