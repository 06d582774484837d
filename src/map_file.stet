// Reads a map file. README.md describes the format.

import ./busy_roads
import ./compass { Point }
import ./line_format { BadLine, Mistake, bad }
import ./streets {
  Arm, Block, Coordinate, Count, End, Junction, Mailboxes, Metres, Place, StreetMap,
}

// Lines are read in this order, whatever their order in the file, as each kind builds on the last.
table Kind | form: Str {
  junction | "junction NAME EAST NORTH"
  street   | "street NAME JUNCTION JUNCTION METRES left N [no-ads N] right N [no-ads N] [busy] [bridge [STREET...]]"
  crossing | "crossing JUNCTION toward JUNCTION"
  start    | "start NAME JUNCTION CORNER"
  refill   | "refill NAME JUNCTION CORNER"
}

data Line { number: Int, kind: Kind, words: List<Text> }

type Reader {
  map: StreetMap = StreetMap {},
  junction_numbers: Map<Text, Size> = Map(),
  block_lines: List<Int> = [],  // The number of each block's line.
}

pub fn parse(text: Str) -> StreetMap {
  claim if succeeds { result.is_joined_up() }

  // Rules 9 and 10 of NOTES.md.
  claim if succeeds { busy_roads.has_only_excused_clashes(result) }
  claim if succeeds { busy_roads.has_clear_overruns(result) }

  lines = lines_of(text).sorted_by(line => Int(line.kind))
  var reader = Reader {}
  for line in lines {
    reader.add(line) catch bad { fail Mistake { line: line.number, message: bad.message } }
  }

  reader.check_bridge_names()
  reader.check_clashes()
  reader.check_dead_ends()
  if not lines.any(line => line.kind is :start) {
    fail Mistake { line: none, message: "there's no start. Add a line: {Kind.start.form}" }
  }

  reader.map
}

fn lines_of(text: Str) -> List<Line> {
  var lines = List<Line>()
  line_format.each_line(text, (number, words) => {
    kinds = Kind.all.map(kind => kind.name).join(", ")
    kind = Kind.from_name(words[0]) else fail bad("\"{words[0]}\" isn't one of: {kinds}")
    lines.push(Line { number, kind, words: copy words[1..] })
  })

  lines
}

fn Kind.misread(self) -> BadLine { bad("expected: {@form}") }

fn Reader.add(edit self, line: Line) {
  claim if succeeds and (old @map).is_joined_up() { @map.is_joined_up() }

  match line.kind {
    :junction => @add_junction(line.words)
    :street => @add_street(line)
    :crossing => @add_crossing(line.words)
    :start if not @map.places.is_empty() => fail bad("there's already a start")
    :start | :refill => @add_place(line)
  }
}

fn Reader.junction(self, name: Str) -> Size {
  @junction_numbers.get(name) else fail bad("no junction is named \"{name}\"")
}

fn Reader.add_junction(edit self, words: [Text]) {
  [name, east, north] = words else fail Kind.junction.misread()
  if @junction_numbers.has(name) { fail bad("there's already a junction named \"{name}\"") }
  @junction_numbers[name] = @map.junctions.size
  @map.junctions.push(Junction { name, east: coordinate(east), north: coordinate(north) })
}

fn Reader.add_street(edit self, line: Line) {
  [street, first, last, length, ..] = line.words else fail Kind.street.misread()
  var rest = Words { unread: line.words[4..] }
  left = rest.mailboxes("left")
  right = rest.mailboxes("right")
  is_busy = rest.skip("busy")
  is_bridge = rest.skip("bridge")
  if not is_bridge and not rest.unread.is_empty() { fail Kind.street.misread() }
  @add_block(Block {
    street,
    first: @junction(first),
    last: @junction(last),
    metres: metres(length),
    left,
    right,
    is_busy,
    bridge: if is_bridge { copy rest.unread } else { none },
  })

  @block_lines.push(line.number)
  @check_length(@map.blocks[@map.blocks.size - 1])
}

// Positions may be rough, so a block may be somewhat shorter than they make it.
fn Reader.check_length(self, block: Block) {
  first = @map.junctions[block.first]
  last = @map.junctions[block.last]
  line = first.heading_to(last)
  squared = line.ahead(line)
  if 4 * block.metres * block.metres >= squared { return }
  nearest_metre = ((4 * squared).isqrt() + 1) / 2
  fail bad(
    "{block.metres} m is less than half the straight line from \"{first.name}\" to "
      + "\"{last.name}\", which is about {nearest_metre} m. "
      + "Correct the length, or the positions of the junctions"
  )
}

fn Reader.mistake_in(self, block: Size, message: Str) -> Mistake {
  Mistake { line: @block_lines[block], message }
}

fn Reader.check_bridge_names(self) {
  known = Set.of(@map.blocks.map(block => block.street))
  for number, block in @map.blocks {
    names = block.bridge else continue
    unknown = names.first_where(name => not known.has(name)) else continue
    fail @mistake_in(
      number,
      "no street is named \"{unknown}\". Follow bridge only with the names of streets, "
        + "and put one that has a space in double quotes",
    )
  }
}

// If a street ran over a busy road with no junction, helpers would be sent across the traffic.
fn Reader.check_clashes(self) {
  (later, earlier) = busy_roads.unexcused_clash(@map) else return
  (street, other) = (@map.blocks[later].street, @map.blocks[earlier].street)
  var fault = "{street} runs into {other}, and one of them is busy."
  if [later, earlier].any(number => @map.blocks[number].has_nameless_bridge()) {
    fault.add(" A bridge that passes more than one block has to name their streets.")
  }

  fail @mistake_in(
    later,
    "{fault} Give the two a junction, or end this line with all the streets that it passes over "
      + "or under, as in: bridge {quoted(other)}",
  )
}

// If the road really goes on, a street that passes just beyond its drawn end crosses the traffic.
fn Reader.check_dead_ends(self) {
  proved require @map.is_joined_up()

  (arm, number) = busy_roads.blocked_overrun(@map) else return
  (road, other) = (@map.blocks[arm.block], @map.blocks[number].street)
  fail @mistake_in(
    arm.block,
    "{road.street} is busy, and stops at \"{@map.junctions[road.junction(arm.end)].name}\" with "
      + "{other} at most {busy_roads.overrun_metres} m ahead. If it goes on, draw it past {other}, "
      + "with a junction or a bridge. If it really ends, make its last few metres a block that "
      + "isn't busy",
  )
}

// A name as it's written in a map.
fn quoted(name: Str) -> Text { `"` + name.replace(`\`, `\\`).replace(`"`, `\"`) + `"` }

// The sidewalks at a junction are joined by the order of its arms, so each needs its own direction.
fn Reader.add_block(edit self, take block: Block) {
  claim if succeeds and (old @map).is_joined_up() { @map.is_joined_up() }

  number = @map.blocks.size
  @map.blocks.push(block)
  for end in End.all {
    arm = Arm { block: number, end }
    heading = @map.heading(arm)
    if heading.east == 0 and heading.north == 0 {
      fail bad("both ends are in the same place. Add a junction at each bend")
    }

    at = @map.blocks[number].junction(end)
    if @map.junctions[at].arms.any(other => @map.heading(other).is_same_way(heading)) {
      fail bad(
        "another street leaves \"{@map.junctions[at].name}\" in the same direction. "
          + "If one of them is curved, add a junction at its bend"
      )
    }

    @map.junctions[at].arms.push(arm)
  }
}

fn Reader.add_crossing(edit self, words: [Text]) {
  [here, "toward", there] = words else fail Kind.crossing.misread()
  far_end = @junction(there)
  arm = @map.junctions[@junction(here)].arms.first_where(
    arm => @map.blocks[arm.block].junction(arm.end.other()) == far_end
  ) else fail bad("no street joins \"{here}\" to \"{there}\"")
  @map.blocks[arm.block].crossings.push_unique(arm.end)
}

fn Reader.add_place(edit self, line: Line) {
  [name, at, direction] = line.words else fail line.kind.misread()
  junction = @junction(at)
  corner = Point.from_word(direction)
    else fail bad("\"{direction}\" isn't a compass point, such as north or south-west")
  spokes = @map.spokes(junction)
  if spokes.is_empty() { fail bad("no street meets \"{at}\"") }
  if spokes.any(spoke => spoke.is_same_way(corner.heading())) {
    fail bad("{direction} of \"{at}\" is in line with a road. Name a corner to one side of it")
  }

  if @map.places.any(place => place.name == name) {
    fail bad("there's already a place named \"{name}\"")
  }

  @map.places.push(Place { name, junction, corner })
}

// The rest of a street's line.
type Words { unread: [Text] }

// Returns whether this word is next, and if so moves past it.
fn Words.skip(edit self, word: Str) -> Bool {
  if @unread.is_empty() or @unread[0] != word { return false }
  @unread = @unread[1..]
  true
}

fn Words.count(edit self) -> Count {
  word = @unread.first() else fail Kind.street.misread()
  @unread = @unread[1..]
  if word.to_int() is some(number) and Count.of(number) is some(valid) { return valid }
  fail bad("\"{word}\" isn't a number of mailboxes, from 0 to 1,000,000,000")
}

fn Words.mailboxes(edit self, hand: Str) -> Mailboxes {
  if not @skip(hand) { fail Kind.street.misread() }
  total = @count()
  refusing = if @skip("no-ads") { @count() } else { 0 }
  if refusing > total {
    fail bad("the {hand} side has only {total} mailboxes, so {refusing} can't refuse advertising")
  }

  Mailboxes { total, refusing }
}

fn coordinate(word: Str) -> Coordinate {
  if word.to_int() is some(number) and Coordinate.of(number) is some(valid) { return valid }
  fail bad("\"{word}\" isn't a position in whole metres, from -10,000,000 to 10,000,000")
}

fn metres(word: Str) -> Metres {
  if word.to_int() is some(number) and Metres.of(number) is some(valid) { return valid }
  fail bad("\"{word}\" isn't a length in whole metres, from 1 to 1,000,000")
}
