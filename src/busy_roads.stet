// Finds the slips in a map that would send a helper across a busy road. Each block is taken as a
// straight line.

import ./compass { Heading }
import ./streets { Arm, Block, Coordinate, StreetMap }

// How far a busy road is taken to go straight on from a junction that no other block has.
pub const overrun_metres = 20

// The rectangle that holds a block. Comparing these rules out most pairs of blocks quickly.
data Bounds { west: Coordinate, east: Coordinate, south: Coordinate, north: Coordinate }

fn bounds_of(map: StreetMap, block: Block) -> Bounds {
  first = map.junctions[block.first]
  last = map.junctions[block.last]
  Bounds {
    west: min(first.east, last.east),
    east: max(first.east, last.east),
    south: min(first.north, last.north),
    north: max(first.north, last.north),
  }
}

fn Bounds.is_within(self, metres: Int, other: Bounds) -> Bool {
  other.west <= @east + metres
    and other.east >= @west - metres
    and other.south <= @north + metres
    and other.north >= @south - metres
}

// Returns the numbers of two blocks, the later one first.
pub fn unexcused_clash(map: StreetMap) -> (Size, Size)? {
  bounds = map.blocks.map(block => bounds_of(map, block))
  for number, road in map.blocks {
    if not road.is_busy { continue }
    clashes = clashes_of(map, bounds, number)
    if road.has_nameless_bridge() and clashes.size == 1 { continue }
    for other in clashes {
      block = map.blocks[other]
      is_excused = road.is_bridge_over(block.street)
        or block.is_bridge_over(road.street)
        or (block.has_nameless_bridge() and clashes_of(map, bounds, other).size == 1)
      if not is_excused { return (max(number, other), min(number, other)) }
    }
  }

  none
}

fn clashes_of(map: StreetMap, bounds: [Bounds], number: Size) -> List<Size> {
  own = bounds[number]
  var found = List<Size>()
  for other, area in bounds {
    if own.is_within(0, area) and clash(map, map.blocks[number], map.blocks[other]) {
      found.push(other)
    }
  }

  found
}

// Whether two blocks that share no junction run into each other, and one of them is busy.
fn clash(map: StreetMap, one: Block, other: Block) -> Bool {
  (one.is_busy or other.is_busy)
    and not other.ends_at(one.first)
    and not other.ends_at(one.last)
    and reaches_line_of(map, one, other)
    and reaches_line_of(map, other, one)
}

// Whether a block touches or crosses the line that another lies on.
fn reaches_line_of(map: StreetMap, block: Block, other: Block) -> Bool {
  origin = map.junctions[other.first]
  line = origin.heading_to(map.junctions[other.last])
  first = origin.heading_to(map.junctions[block.first])
  last = origin.heading_to(map.junctions[block.last])
  if line.leftward(first) != 0 or line.leftward(last) != 0 {
    return line.leftward(first).sign() != line.leftward(last).sign()
  }

  // They're on the same line, so they only meet if they overlap.
  max(line.ahead(first), line.ahead(last)) >= 0
    and min(line.ahead(first), line.ahead(last)) <= line.ahead(line)
}

// Returns the dead end of a busy road, and the number of a block that's in the way of its overrun.
pub fn blocked_overrun(map: StreetMap) -> (Arm, Size)? {
  bounds = map.blocks.map(block => bounds_of(map, block))
  for end in map.junctions {
    [arm] = end.arms else continue
    if not map.blocks[arm.block].is_busy { continue }
    onward = map.heading(arm).reversed()
    spot = Bounds { west: end.east, east: end.east, south: end.north, north: end.north }
    for number, area in bounds {
      if not spot.is_within(overrun_metres, area) or number == arm.block { continue }
      first = end.heading_to(map.junctions[map.blocks[number].first])
      last = end.heading_to(map.junctions[map.blocks[number].last])
      if meets_overrun(onward, first, last) { return (arm, number) }
    }
  }

  none
}

// `first` and `last` are where a block's ends are, in metres from the dead end.
fn meets_overrun(onward: Heading, first: Heading, last: Heading) -> Bool {
  (first_side, last_side) = (onward.leftward(first), onward.leftward(last))
  if first_side == 0 and last_side == 0 {
    // The block is on the road's own line.
    near = min(onward.ahead(first), onward.ahead(last))
    far = max(onward.ahead(first), onward.ahead(last))
    return far >= 0 and (near <= 0 or is_in_overrun(onward, near, onward.ahead(onward)))
  }

  first_side.sign() != last_side.sign()
    and is_in_overrun(onward, first.leftward(last), last_side - first_side)
}

// Whether the point at `part / whole` times `onward` is in the overrun. Lengths are compared by
// their squares, so that the answer is exact at any angle.
fn is_in_overrun(onward: Heading, part: Int, whole: Int) -> Bool {
  limit = i128(overrun_metres) * whole
  part.sign() != -whole.sign() and i128(part) * part <= limit * limit / onward.ahead(onward)
}
