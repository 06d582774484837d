// Finds the slips in a map that would send a helper across a busy road. Each block is taken as a
// straight line.

part proofs/busy_roads

import ./compass { Heading }
import ./streets { Arm, Block, Coordinate, Junction, StreetMap }

// How far a busy road is taken to go straight on from a junction that no other block has.
pub const overrun_metres = 20

// The rectangle that holds a block. Comparing these rules out most pairs of blocks quickly.
data Bounds { west: Coordinate, east: Coordinate, south: Coordinate, north: Coordinate }

fn bounds_of(map: StreetMap, block: Block) -> Bounds {
  first = map.junctions[block.first]
  last = map.junctions[block.last]
  Bounds {
    west: min(first.east, last.east),
    east: max(first.east, last.east),
    south: min(first.north, last.north),
    north: max(first.north, last.north),
  }
}

fn Bounds.is_within(self, metres: Int, other: Bounds) -> Bool {
  other.west <= @east + metres
    and other.east >= @west - metres
    and other.south <= @north + metres
    and other.north >= @south - metres
}

// Returns the numbers of two blocks, the later one first.
pub fn unexcused_clash(map: StreetMap) -> (Size, Size)? {
  claim if result is none { has_only_excused_clashes(map) }

  bounds = map.blocks.map(block => bounds_of(map, block))
  for number, road in map.blocks {
    invariant every one in 0..number {
      if map.blocks[one].is_busy { is_excused_throughout(map, one) }
    }

    if not road.is_busy { continue }
    clashes = clashes_of(map, bounds, number)
    if road.has_nameless_bridge() and clashes.size == 1 { continue }
    for at, other in clashes {
      invariant every done in clashes[..at] {
        if runs_into(map, number, done) { excuses(map, number, done) or excuses(map, done, number) }
      }

      block = map.blocks[other]
      is_excused = road.is_bridge_over(block.street)
        or block.is_bridge_over(road.street)
        or (block.has_nameless_bridge() and clashes_of(map, bounds, other).size == 1)
      if not is_excused { return (max(number, other), min(number, other)) }
    }
  }

  none
}

fn clashes_of(map: StreetMap, bounds: [Bounds], number: Size) -> List<Size> {
  proved require are_bounds_of(map, bounds)
  claim every other in 0..map.blocks.size {
    if runs_into(map, number, other) { result.has(other) }
  }

  own = bounds[number]
  var found = List<Size>()
  for other, area in bounds {
    invariant every done in 0..other {
      if runs_into(map, number, done) { found.has(done) }
    }

    proof meeting_lines(line_of(map, map.blocks[number]), line_of(map, map.blocks[other]))
    if own.is_within(0, area) and clash(map, map.blocks[number], map.blocks[other]) {
      found.push(other)
    }
  }

  found
}

// Whether two blocks that share no junction run into each other, and one of them is busy.
fn clash(map: StreetMap, one: Block, other: Block) -> Bool {
  (one.is_busy or other.is_busy)
    and not other.ends_at(one.first)
    and not other.ends_at(one.last)
    and reaches_line_of(map, one, other)
    and reaches_line_of(map, other, one)
}

// Whether a block touches or crosses the line that another lies on.
fn reaches_line_of(map: StreetMap, block: Block, other: Block) -> Bool {
  claim if reaches(line_of(map, block), line_of(map, other)) { result }

  origin = map.junctions[other.first]
  line = origin.heading_to(map.junctions[other.last])
  first = origin.heading_to(map.junctions[block.first])
  last = origin.heading_to(map.junctions[block.last])
  prove line.leftward(first) == cross(spot(line), spot(first))
  prove line.leftward(last) == cross(spot(line), spot(last))
  prove line.ahead(first) == dot(spot(line), spot(first))
  if line.leftward(first) != 0 or line.leftward(last) != 0 {
    return line.leftward(first).sign() != line.leftward(last).sign()
  }

  // They're on the same line, so they only meet if they overlap.
  max(line.ahead(first), line.ahead(last)) >= 0
    and min(line.ahead(first), line.ahead(last)) <= line.ahead(line)
}

// Returns the dead end of a busy road, and the number of a block that's in the way of its overrun.
pub fn blocked_overrun(map: StreetMap) -> (Arm, Size)? {
  proved require map.is_joined_up()
  claim if result is none { has_clear_overruns(map) }

  bounds = map.blocks.map(block => bounds_of(map, block))
  for at, end in map.junctions {
    [arm] = end.arms else continue
    if not map.blocks[arm.block].is_busy { continue }
    onward = map.heading(arm).reversed()
    here = Bounds { west: end.east, east: end.east, south: end.north, north: end.north }
    for number, area in bounds {
      invariant every done in 0..number { not is_in_the_way(map, end, done) }

      proof line_ahead(spot(onward), line_of(map, map.blocks[number]).seen_from(spot_of(map, at)))
      if not here.is_within(overrun_metres, area) or number == arm.block { continue }
      first = end.heading_to(map.junctions[map.blocks[number].first])
      last = end.heading_to(map.junctions[map.blocks[number].last])
      if meets_overrun(onward, first, last) { return (arm, number) }
    }
  }

  none
}

// `first` and `last` are where a block's ends are, in metres from the dead end.
fn meets_overrun(onward: Heading, first: Heading, last: Heading) -> Bool {
  claim if ends_fit(spot(onward), Line { from: spot(first), to: spot(last) }) { result }

  (first_side, last_side) = (onward.leftward(first), onward.leftward(last))
  if first_side == 0 and last_side == 0 {
    // The block is on the road's own line.
    near = min(onward.ahead(first), onward.ahead(last))
    far = max(onward.ahead(first), onward.ahead(last))
    return far >= 0 and (near <= 0 or is_in_overrun(onward, near, onward.ahead(onward)))
  }

  first_side.sign() != last_side.sign()
    and is_in_overrun(onward, first.leftward(last), last_side - first_side)
}

// Whether the point at `part / whole` times `onward` is in the overrun. Lengths are compared by
// their squares, so that the answer is exact at any angle.
fn is_in_overrun(onward: Heading, part: Int, whole: Int) -> Bool {
  claim if whole != 0 and is_short(dot(spot(onward), spot(onward)), part, whole) { result }

  limit = i128(overrun_metres) * whole
  part.sign() != -whole.sign() and i128(part) * part <= limit * limit / onward.ahead(onward)
}

// The rest states rules 9 and 10 of NOTES.md, in terms of the points that a block passes through.

pub spec fn has_only_excused_clashes(map: StreetMap) -> Bool {
  every one in 0..map.blocks.size {
    if map.blocks[one].is_busy { is_excused_throughout(map, one) }
  }
}

spec fn is_excused_throughout(map: StreetMap, one: Int) -> Bool {
  every other in 0..map.blocks.size {
    if runs_into(map, one, other) { excuses(map, one, other) or excuses(map, other, one) }
  }
}

pub spec fn has_clear_overruns(map: StreetMap) -> Bool {
  every end in map.junctions { is_clear_beyond(map, end) }
}

spec fn is_clear_beyond(map: StreetMap, end: Junction) -> Bool {
  every other in 0..map.blocks.size { not is_in_the_way(map, end, other) }
}

spec fn excuses(map: StreetMap, one: Int, other: Int) -> Bool {
  block = map.blocks.get(one) else return false
  passed = map.blocks.get(other) else return false
  names = block.bridge else return false
  if names.size > 0 { return names.has(passed.street) }
  every third in 0..map.blocks.size { third == other or not runs_into(map, one, third) }
}

spec fn runs_into(map: StreetMap, one: Int, other: Int) -> Bool {
  a = map.blocks.get(one) else return false
  b = map.blocks.get(other) else return false
  (a.is_busy or b.is_busy)
    and a.first != b.first
    and a.first != b.last
    and a.last != b.first
    and a.last != b.last
    and meet(line_of(map, a), line_of(map, b))
}

// Whether a junction is the dead end of a busy block, with another block in the 20 m beyond it.
spec fn is_in_the_way(map: StreetMap, end: Junction, other: Int) -> Bool {
  if end.arms.size != 1 or end.arms[0].block == other { return false }
  road = map.blocks.get(end.arms[0].block) else return false
  block = map.blocks.get(other) else return false
  from = spot_of(map, if end.arms[0].end is :first { road.last } else { road.first })
  road.is_busy
    and is_just_beyond(
      Line { from, to: Spot { east: end.east, north: end.north } },
      line_of(map, block),
    )
}

spec data Spot { east: Int, north: Int }
spec data Line { from: Spot, to: Spot }

spec fn spot_of(map: StreetMap, number: Int) -> Spot {
  junction = map.junctions.get(number) else return Spot { east: 0, north: 0 }
  Spot { east: junction.east, north: junction.north }
}

spec fn line_of(map: StreetMap, block: Block) -> Line {
  Line { from: spot_of(map, block.first), to: spot_of(map, block.last) }
}

// What's `at / parts` of the way from one number to another, times `parts` to keep it whole.
spec fn blend(from: Int, to: Int, at: Int, parts: Int) -> Int { from * (parts - at) + to * at }

spec fn Line.point(self, at: Int, parts: Int) -> Spot {
  Spot {
    east: blend(@from.east, @to.east, at, parts),
    north: blend(@from.north, @to.north, at, parts),
  }
}

spec fn Spot.less(self, other: Spot) -> Spot {
  Spot { east: @east - other.east, north: @north - other.north }
}

spec fn cross(a: Spot, b: Spot) -> Int { a.east * b.north - a.north * b.east }
spec fn dot(a: Spot, b: Spot) -> Int { a.east * b.east + a.north * b.north }

spec fn meet(one: Line, other: Line) -> Bool {
  any at: Int, other_at: Int, parts: Int { meet_at(one, other, at, other_at, parts) }
}

spec fn meet_at(one: Line, other: Line, at: Int, other_at: Int, parts: Int) -> Bool {
  parts > 0
    and 0 <= at <= parts
    and 0 <= other_at <= parts
    and one.point(at, parts) == other.point(other_at, parts)
}

spec fn Line.seen_from(self, origin: Spot) -> Line {
  Line { from: @from.less(origin), to: @to.less(origin) }
}

spec fn is_just_beyond(road: Line, other: Line) -> Bool {
  is_just_ahead(road.to.less(road.from), other.seen_from(road.to))
}

// Whether a line has a point that's at most 20 m from (0, 0), in the direction `onward`.
spec fn is_just_ahead(onward: Spot, line: Line) -> Bool {
  any at: Int, parts: Int { is_just_ahead_at(onward, line, at, parts) }
}

spec fn is_just_ahead_at(onward: Spot, line: Line, at: Int, parts: Int) -> Bool {
  point = line.point(at, parts)
  parts > 0
    and 0 <= at <= parts
    and cross(onward, point) == 0
    and dot(onward, point) >= 0
    and dot(point, point) <= (20 * parts) * (20 * parts)
}
