// Finds the slips in a map that would send a helper across a busy road. Each block is taken as a
// straight line.

import ./compass { Heading }
import ./streets { Arm, Block, StreetMap }

// How far a busy road is taken to go straight on from a junction that no other block has.
pub const overrun_metres = 20

// Returns the numbers of two blocks, the later one first.
pub fn unexcused_clash(map: StreetMap) -> (Size, Size)? {
  for number, road in map.blocks {
    if not road.is_busy { continue }
    found =
      map.blocks.find_where(other => clash(map, road, other) and not is_excused(map, road, other))
    if found is some(other) { return (max(number, other), min(number, other)) }
  }

  none
}

fn is_excused(map: StreetMap, one: Block, other: Block) -> Bool {
  // Names come first, since counting a block's clashes takes a search of the whole map.
  names(one, other) or names(other, one) or needs_no_name(map, one) or needs_no_name(map, other)
}

fn names(block: Block, other: Block) -> Bool {
  block.bridge is some(passed) and passed.has(other.street)
}

fn needs_no_name(map: StreetMap, block: Block) -> Bool {
  block.bridge is some([]) and map.blocks.count(other => clash(map, block, other)) == 1
}

// Whether two blocks that share no junction run into each other, and one of them is busy.
fn clash(map: StreetMap, one: Block, other: Block) -> Bool {
  (one.is_busy or other.is_busy)
    and not other.ends_at(one.first)
    and not other.ends_at(one.last)
    and reaches_line_of(map, one, other)
    and reaches_line_of(map, other, one)
}

// Whether a block touches or crosses the line that another lies on.
fn reaches_line_of(map: StreetMap, block: Block, other: Block) -> Bool {
  origin = map.junctions[other.first]
  line = origin.heading_to(map.junctions[other.last])
  first = origin.heading_to(map.junctions[block.first])
  last = origin.heading_to(map.junctions[block.last])
  if line.leftward(first) != 0 or line.leftward(last) != 0 {
    return line.leftward(first).sign() != line.leftward(last).sign()
  }

  // They're on the same line, so they only meet if they overlap.
  max(line.ahead(first), line.ahead(last)) >= 0
    and min(line.ahead(first), line.ahead(last)) <= line.ahead(line)
}

// Returns the dead end of a busy road, and the number of a block that's in the way of its overrun.
pub fn blocked_overrun(map: StreetMap) -> (Arm, Size)? {
  for end in map.junctions {
    [arm] = end.arms else continue
    if not map.blocks[arm.block].is_busy { continue }
    onward = map.heading(arm).reversed()
    for number, block in map.blocks {
      first = end.heading_to(map.junctions[block.first])
      last = end.heading_to(map.junctions[block.last])
      if number != arm.block and meets_overrun(onward, first, last) { return (arm, number) }
    }
  }

  none
}

// `first` and `last` are where a block's ends are, in metres from the dead end.
fn meets_overrun(onward: Heading, first: Heading, last: Heading) -> Bool {
  (first_side, last_side) = (onward.leftward(first), onward.leftward(last))
  if first_side == 0 and last_side == 0 {
    // The block is on the road's own line.
    near = min(onward.ahead(first), onward.ahead(last))
    far = max(onward.ahead(first), onward.ahead(last))
    return far >= 0 and (near <= 0 or is_in_overrun(onward, near, onward.ahead(onward)))
  }

  first_side.sign() != last_side.sign()
    and is_in_overrun(onward, first.leftward(last), last_side - first_side)
}

// Whether the point at `part / whole` times `onward` is in the overrun. Lengths are compared by
// their squares, so that the answer is exact at any angle.
fn is_in_overrun(onward: Heading, part: Int, whole: Int) -> Bool {
  limit = i128(overrun_metres) * whole
  part.sign() != -whole.sign() and i128(part) * part <= limit * limit / onward.ahead(onward)
}
