import random
import ./streets { Side }
import ./towns

const small_map = """
  junction a 0 0
  junction b 100 0
  junction c 200 0
  street Elm a b 100 left 5 right 6
  start Home a north
  """

// The message for a line that's added to a small map, as its sixth.
fn complaint(line: Str) -> Text {
  _ = parse("{small_map}\n{line}") catch mistake {
    return if mistake.line == 6 { mistake.message } else { "at another line" }
  }

  "accepted"
}

test "a street's numbers are read, and refusals aren't counted" {
  map = parse(
    "{small_map}\nstreet \"St John's Road\" c b 120 left 9 no-ads 2 right 4 no-ads 4 busy"
  )
  block = map.blocks[1]
  expect block.street == "St John's Road" and block.metres == 120 and block.is_busy
  expect block.first == 2 and block.last == 1 and not map.blocks[0].is_busy
  expect map.leaflets(Side { block: 1, hand: :left }) == 7
  expect map.leaflets(Side { block: 1, hand: :right }) == 0
  expect map.leaflets(Side { block: 0, hand: :right }) == 6
}

test "a crossing is at the end that's named first" {
  expect parse("{small_map}\ncrossing a toward b").blocks[0].crossings == [End.first]
  expect parse("{small_map}\ncrossing b toward a").blocks[0].crossings == [End.last]
}

test "comments, a byte-order mark, CR LF and the order of the kinds of line don't matter" {
  text = "\u{feff}# A map\r\n\r\ncrossing a toward b # a zebra\r\n{small_map}"
  expect parse(text) == parse("{small_map}\ncrossing a toward b")
}

test "the start is the first place, and a map needs one" {
  map = parse("refill Shop b south\n{small_map}")
  expect map.places.map(place => place.name) == ["Home", "Shop"]
  expect map.places[1].junction == 1 and map.places[1].corner == :south
  expect parse(small_map.replace("start", "refill")) fails Mistake { line: none, .. }
}

test complaint {
  "road Elm"                                 => "\"road\" isn't one of: junction, street, crossing, start, refill"
  "junction d 1"                             => "expected: junction NAME EAST NORTH"
  "junction a 1 1"                           => "there's already a junction named \"a\""
  "junction d 1.5 1"                         => "\"1.5\" isn't a position in whole metres, from -10,000,000 to 10,000,000"
  "junction \"\" 1 1"                        => "a name can't be blank or hold control characters"
  "junction d\u{1b} 1 1"                     => "a name can't be blank or hold control characters"
  "junction O'Neil 1 1"                      => "put a name that has an apostrophe or a backslash in double quotes. Single quotes won't do"
  "junction \"O'Neil 1 1"                    => "a double quote isn't closed"
  "street Oak b z 100 left 1 right 1"        => "no junction is named \"z\""
  "street Oak b c 0 left 1 right 1"          => "\"0\" isn't a length in whole metres, from 1 to 1,000,000"
  "street Oak b c 9 left -1 right 1"         => "\"-1\" isn't a number of mailboxes, from 0 to 1,000,000,000"
  "street Oak b c 9 left 2 no-ads 3 right 1" => "the left side has only 2 mailboxes, so 3 can't refuse advertising"
  "street Oak b b 9 left 1 right 1"          => "both ends are in the same place. Add a junction at each bend"
  "street Oak a c 9 left 1 right 1"          => "another street leaves \"a\" in the same direction. If one of them is curved, add a junction at its bend"
  "crossing a toward c"                      => "no street joins \"a\" to \"c\""
  "crossing a b"                             => "expected: crossing JUNCTION toward JUNCTION"
  "start Shop b north"                       => "there's already a start"
  "refill Home b north"                      => "there's already a place named \"Home\""
  "refill Shop b"                            => "expected: refill NAME JUNCTION CORNER"
  "refill Shop b up"                         => "\"up\" isn't a compass point, such as north or south-west"
  "refill Shop b west"                       => "west of \"b\" is in line with a road. Name a corner to one side of it"
  "refill Shop c north"                      => "no street meets \"c\""
}

test "a street line with a word missing or misspelled is refused" {
  ending = each("", "left", "left 1", "left 1 right", "right 1 left 1", "left 1 right 1 bussy")
  expect complaint("street Oak b c 9 {ending}") == "expected: {Kind.street.form}"
}

test "no text makes the reader panic" (text: Text) { _ = complaint(text) }

// Whether a street between two positions is refused beside a busy road from (0, 50) to (100, 50).
// That turns into a side street, so its east end is no dead end.
fn collides(from: Str, to: Str, ending: Str) -> Bool {
  busy_road = "junction w 0 50\njunction e 100 50\nstreet High w e 100 left 1 right 1 busy"
    + "\njunction n 100 90\nstreet Side e n 40 left 1 right 1"
  lane = "junction p {from}\njunction q {to}\nstreet Lane p q 60 left 1 right 1 {ending}"
  _ = parse(each("{small_map}\n{busy_road}\n{lane}", "{small_map}\n{lane}\n{busy_road}")) catch e {
    expect e.message.contains("runs into")
    return true
  }

  false
}

test "a street can't run into a busy road without a junction, unless it's a bridge" {
  expect collides("50 20", "50 80", "")
  expect collides("50 20", "50 50", "")
  expect collides("100 50", "150 50", "")
  expect not collides("50 20", "50 80", "bridge")
  expect not collides("50 20", "50 49", "")
  expect not collides("101 20", "101 80", "")
  expect not collides("101 50", "150 50", "")
}

test "a bridge can only name a street that's on the map" {
  expect complaint("street Oak b c 100 left 1 right 1 bridge Elm Oak") == "accepted"
  name = each("Ash", "elm", "a", "busy")
  expect complaint("street Oak b c 100 left 1 right 1 bridge Elm {name}")
    == "no street is named \"{name}\". Follow bridge only with the names of streets, and put one "
      + "that has a space in double quotes"
}

test "the bridge that a message suggests can be copied into the map" {
  name = each("High", `"St John's Road"`, `"The \"Mile\""`, `"A\B\\"`)
  map = """
    {small_map}
    junction w 0 50
    junction e 100 50
    junction p 50 20
    junction q 50 80
    street {name} w e 100 left 1 right 1 busy
    street Lane p q 60 left 1 right 1
    """
  var advice = ""
  _ = parse(map) catch mistake { advice = mistake.message.cut_text("as in:").1 else "" }
  expect advice.starts_with(" bridge ")
  expect parse(map + advice) succeeds
}

type Small = Int where 0 <= it <= 4
type Dot = (Small, Small)

// Whether two lines share a point. On so small a grid, they can only meet a whole number of 32nds,
// or of some larger part, of the way along the first.
fn lines_meet(a: Dot, b: Dot, p: Dot, q: Dot) -> Bool {
  for parts in 1..=32 {
    for at in 0..=parts {
      (east, north) = (a.0 * (parts - at) + b.0 * at, a.1 * (parts - at) + b.1 * at)
      to_p = (p.0 * parts - east, p.1 * parts - north)
      to_q = (q.0 * parts - east, q.1 * parts - north)
      if to_p.0 * to_q.1 == to_p.1 * to_q.0 and to_p.0 * to_q.0 + to_p.1 * to_q.1 <= 0 {
        return true
      }
    }
  }

  false
}

test "at any angle, a street is refused just if it meets a busy road" (
  a: Dot,
  b: Dot,
  p: Dot,
  q: Dot,
) {
  if a == b or p == q { return }

  // On so large a grid, a street that misses the road misses it by more than 20 m.
  map = """
    {small_map}
    junction w {1000 * a.0} {100 + 1000 * a.1}
    junction e {1000 * b.0} {100 + 1000 * b.1}
    junction p {1000 * p.0} {100 + 1000 * p.1}
    junction q {1000 * q.0} {100 + 1000 * q.1}
    street High w e 5000 left 1 right 1 busy
    street Lane p q 5000 left 1 right 1
    """
  if lines_meet(a, b, p, q) {
    expect parse(map) fails Mistake { line: 11, .. }
  } else {
    expect parse(map) succeeds
  }
}

// A block of a made-up map. `bridge` has the names that follow that word, if it's there.
data Stroke { street: Text, ends: [Dot; 2], is_busy: Bool, bridge: List<Text>? = none }

// A few blocks at any angle, which often meet, share a junction or belong to the same street.
// Many are bridges, with up to `most_names` names.
fn random_strokes(most_names: Int, edit rng: random.Rng) -> List<Stroke> {
  var strokes = List<Stroke>()
  count = 2 + rng.below(4)
  while strokes.size < count {
    ends = [random_dot(edit rng), random_dot(edit rng)]
    stroke = Stroke { street: "Street{rng.below(4)}", ends, is_busy: rng.chance(0.4) }
    if ends[0] != ends[1] and not strokes.any(other => stroke.sets_out_along(other)) {
      strokes.push(stroke)
    }
  }

  names = strokes.map(stroke => stroke.street)
  for edit stroke in strokes {
    if rng.chance(0.6) { stroke.bridge = rng.sample(names, rng.below(most_names + 1)) }
  }

  strokes
}

fn random_dot(edit rng: random.Rng) -> Dot { (rng.below(5), rng.below(5)) }

// Each end, with the other.
fn Stroke.both_ways(self) -> [(Dot, Dot); 2] { [(@ends[0], @ends[1]), (@ends[1], @ends[0])] }

// Whether two blocks leave a junction in the same direction, which is a mistake of another kind.
fn Stroke.sets_out_along(self, other: Stroke) -> Bool {
  @both_ways().any(((a, b)) => other.both_ways().any(((p, q)) => {
    a == p and (lines_meet(b, b, p, q) or lines_meet(q, q, a, b))
  }))
}

fn Stroke.clashes_with(self, other: Stroke) -> Bool {
  (@is_busy or other.is_busy)
    and not @ends.any(dot => other.ends.has(dot))
    and lines_meet(@ends[0], @ends[1], other.ends[0], other.ends[1])
}

fn Stroke.excuses(self, other: Stroke, strokes: [Stroke]) -> Bool {
  names = @bridge else return false
  if names.is_empty() {
    return strokes.filter(stroke => @clashes_with(stroke)) == [other]
  }

  names.has(other.street)
}

fn Stroke.stops_short_of(self, other: Stroke, strokes: [Stroke], metres_apart: Int) -> Bool {
  @is_busy and other != self and @both_ways().any(((from, end)) => {
    strokes.count(stroke => stroke.ends.has(end)) == 1
      and towns.is_just_beyond(from, end, other.ends[0], other.ends[1], metres_apart)
  })
}

fn Stroke.line(self) -> Text {
  junctions = @ends.map(dot => "{dot.0}.{dot.1}").join(" ")
  busy = if @is_busy { "busy" } else { "" }
  bridge = if @bridge is some(names) { "bridge {names.join(" ")}" } else { "" }
  "street {@street} {junctions} 5000 left 1 right 1 {busy} {bridge}"
}

// Expects the map to be refused just if it has a faulty pair of blocks, whatever the order of its
// lines. The message has to name both streets of such a pair, and the line of one.
fn expect_verdict(strokes: [Stroke], metres_apart: Int, edit rng: random.Rng) {
  faults = strokes.flat_map(one => strokes.map(other => (one, other))).filter(((one, other)) => {
    is_excused = one.excuses(other, strokes) or other.excuses(one, strokes)
    one.stops_short_of(other, strokes, metres_apart) or (one.clashes_with(other) and not is_excused)
  })

  var lines = strokes.map(stroke => stroke.line())
  for (east, north) in Set.of(strokes.flat_map(stroke => copy stroke.ends[..])) {
    lines.push("junction {east}.{north} {metres_apart * east} {100 + metres_apart * north}")
  }

  for _ in 0..3 {
    rng.shuffle(edit lines)
    _ = parse("{lines.join("\n")}\n{small_map}") catch mistake {
      blamed = lines[(mistake.line else panic("{mistake.message}")) - 1]
      expect faults.any(((one, other)) => {
        blamed == one.line() and [one, other].all(stroke => mistake.message.contains(stroke.street))
      })

      continue
    }

    expect faults == []
  }
}

test "a map is refused just if it has a clash that neither block's bridge excuses" (seed: Int) {
  var rng = random.new(seed)
  most_names = each(0, 2)
  for _ in 0..20 {
    expect_verdict(random_strokes(most_names, edit rng), 1000, edit rng)
  }
}

test "a busy dead end is refused just if a block is in the 20 m beyond it" (seed: Int) {
  var rng = random.new(seed)

  // With these, many blocks are exactly 20 m on, or just either side of that.
  for metres_apart in [5, 7, 10, 14, 15, 20, 21, 40] {
    strokes = random_strokes(2, edit rng)
    expect_verdict(strokes, metres_apart, edit rng)

    // With every clash excused, only a dead end is left to be at fault.
    names = strokes.map(stroke => stroke.street)
    bridges = strokes.map(stroke => Stroke { ..stroke, bridge: names })
    expect_verdict(bridges, metres_apart, edit rng)
  }
}

// Whether a lane is refused near the dead end of a busy road, which is at (0, 0).
fn is_too_near(road_from: Str, lane_from: Str, lane_to: Str) -> Bool {
  map = """
    junction far {road_from}
    junction end 0 0
    junction p {lane_from}
    junction q {lane_to}
    street High far end 1000000 left 1 right 1 busy
    street Lane p q 1000000 left 1 right 1 bridge
    start Home end north
    """
  _ = parse(map) catch mistake {
    expect mistake.line == 5 and mistake.message.contains("Lane at most 20 m ahead")
    return true
  }

  false
}

test is_too_near {
  "-9 0", "0 0", "0 5"                                       => true
  "-9 0", "20 0", "20 5"                                     => true
  "-9 0", "20 1", "20 5"                                     => false
  "-9 0", "-1 -5", "-1 5"                                    => false
  "-3 -4", "12 16", "30 40"                                  => true
  "-3 -4", "15 20", "30 40"                                  => false
  "-1 -1", "0 28", "28 0"                                    => true
  "-1 -1", "0 29", "29 0"                                    => false
  "-1200000 -1600000", "-799988 600016", "800012 -599984"    => true
  "-1200000 -1600000", "-799988 600016", "800012 -599983"    => false
  "-1200000 -1600000", "6700000 10000000", "8300000 8800000" => false
}

test "a busy road that really ends near a street is drawn with a quiet last block" {
  road = """
    junction far 50 200
    junction last 50 9
    junction end 50 5
    street High far last 191 left 1 right 1 busy
    """
  expect parse("{small_map}\n{road}") fails Mistake { line: 9, .. }
  expect parse("{small_map}\n{road}\nstreet High last end 4 left 0 right 0") succeeds
}

test "a length is refused just if it's less than half the straight line" (seed: Int) {
  var rng = random.new(seed)
  reach = each(10, 1000, 700_000, 10_000_000)
  [p, q] = List.filled_by(2, _ => (rng.below(2 * reach) - reach, rng.below(2 * reach) - reach))[..]
    else panic("there are two")
  straight = F64(q.0 - p.0).hypot(F64(q.1 - p.1))
  half = (straight / 2.0).to_int() else panic("it's a number")
  for length in [1, half - 1, half, half + 1, 1_000_000] {
    if p == q or Metres.of(length) is none { continue }
    message = complaint(
      "street Oak p q {length} left 1 right 1\njunction p {p.0} {p.1}\njunction q {q.0} {q.1}"
    )

    if F64(length) < straight / 2.0 {
      expect message.starts_with("{length} m ") and message.contains(" {straight.to_fixed(0)} m.")
    } else {
      expect message == "accepted"
    }
  }
}
