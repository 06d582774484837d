// The street network, as the organizer describes it.

import ./compass { Heading, Point }

// These ranges are far beyond any neighborhood's. They keep sums and products from overflowing.
pub type Coordinate = Int where -10_000_000 <= it <= 10_000_000
pub type Metres = Int where 1 <= it <= 1_000_000
pub type Count = Int where 0 <= it <= 1_000_000_000

// The number of the start among a map's places.
pub const start = 0

pub data StreetMap {
  junctions: List<Junction> = [],
  blocks: List<Block> = [],
  places: List<Place> = [],
}

// Where a bag can be filled: the start, or a place to park a refill box.
pub data Place { name: Text, junction: Size, corner: Point }

pub data Junction { name: Text, east: Coordinate, north: Coordinate, arms: List<Arm> = [] }

// The part of a street between two junctions. Left and right are as seen from first to last.
pub data Block {
  street: Text,
  first: Size,
  last: Size,
  metres: Metres,
  left: Mailboxes,
  right: Mailboxes,
  is_busy: Bool,
  bridge: List<Text>?,  // The streets that it's said to pass over or under. There may be no names.
  crossings: List<End> = [],  // The ends that have a listed crossing.
}

pub data Mailboxes { total: Count, refusing: Count } where refusing <= total

pub type End = first | last
pub type Hand = left | right

// One end of a block, where it meets a junction.
pub data Arm { block: Size, end: End }

pub data Side { block: Size, hand: Hand }

pub fn End.other(self) -> End {
  if self is :first { :last } else { :first }
}

pub fn Hand.other(self) -> Hand {
  if self is :left { :right } else { :left }
}

pub fn Block.junction(self, end: End) -> Size {
  if end is :first { @first } else { @last }
}

pub fn Block.ends_at(self, junction: Size) -> Bool { @first == junction or @last == junction }

pub fn Block.has_nameless_bridge(self) -> Bool { @bridge is some([]) }

pub fn Block.is_bridge_over(self, street: Str) -> Bool {
  @bridge is some(names) and names.has(street)
}

pub fn Block.mailboxes(self, hand: Hand) -> Mailboxes {
  if hand is :left { @left } else { @right }
}

pub fn Mailboxes.leaflets(self) -> Count {
  // Each mailbox either gets a leaflet or refuses advertising.
  claim result + @refusing == @total

  @total - @refusing
}

pub fn StreetMap.sides(self) -> List<Side> {
  // Both sides of every block are here, each once.
  claim every side: Side { result.count_of(side) == Int(side.block < @blocks.size) }

  var sides = List<Side>()
  for block in 0..@blocks.size {
    sides.push(Side { block, hand: :left })
    sides.push(Side { block, hand: :right })
  }

  sides
}

// The mailboxes on a side that take advertising.
pub spec fn StreetMap.takers(self, side: Side) -> Int {
  block = @blocks.get(side.block) else return 0
  match side.hand {
    :left => block.left.total - block.left.refusing
    :right => block.right.total - block.right.refusing
  }
}

pub fn StreetMap.leaflets(self, side: Side) -> Count {
  claim result == @takers(side)

  @blocks[side.block].mailboxes(side.hand).leaflets()
}

pub fn StreetMap.leaflets_for(self, sides: [Side]) -> Int {
  claim result == sides.sum(side => @takers(side))

  sides.sum(side => Int(@leaflets(side)))
}

// Whether each block joins two different spots, and a junction's arms are just the ends that are
// there.
pub spec fn StreetMap.is_joined_up(self) -> Bool {
  (every block in @blocks {
    block.first < @junctions.size
      and block.last < @junctions.size
      and (@junctions[block.first].east != @junctions[block.last].east
        or @junctions[block.first].north != @junctions[block.last].north)
  })
    and (every number, block in @blocks {
      @junctions[block.first].arms.has(Arm { block: number, end: :first })
        and @junctions[block.last].arms.has(Arm { block: number, end: :last })
    })
    and every number, junction in @junctions {
      every arm in junction.arms {
        arm.block < @blocks.size and @blocks[arm.block].junction(arm.end) == number
      }
    }
}

pub fn Junction.heading_to(self, other: Junction) -> Heading {
  Heading { east: other.east - @east, north: other.north - @north }
}

// The direction in which an arm leaves its junction.
pub fn StreetMap.heading(self, arm: Arm) -> Heading {
  block = @blocks[arm.block]
  @junctions[block.junction(arm.end)].heading_to(@junctions[block.junction(arm.end.other())])
}

// The arm that a road goes on by, at the far end of this arm's block. It's none at a fork or a dead
// end.
pub fn StreetMap.only_way_on(self, arm: Arm) -> Arm? {
  arms = @junctions[@blocks[arm.block].junction(arm.end.other())].arms
  [onward] = arms.filter(other => other.block != arm.block)[..] else return none
  onward
}

// The roads that leave a junction, with the line of one that stops there and is taken to go on.
// Each gap between two of them is a corner.
pub fn StreetMap.spokes(self, junction: Size) -> List<Heading> {
  // No road that ends here is left out.
  claim if @is_joined_up() {
    every arm: Arm {
      if arm.block < @blocks.size and @blocks[arm.block].junction(arm.end) == junction {
        result.has(@heading(arm))
      }
    }
  }

  claim if @is_joined_up() {
    every spoke in result { spoke.has_length() }
  }

  var spokes = @junctions[junction].arms.map(arm => @heading(arm))
  if @unmapped_road(junction) is some(heading) { spokes.push(heading) }
  spokes
}

// A road that stops may only have reached the edge of the map, and walking around its end would
// then be crossing it. So a dead end is taken to go straight on, and so is a lone busy road, unless
// a street already continues it with a bend of less than 45 degrees.
fn StreetMap.unmapped_road(self, junction: Size) -> Heading? {
  arms = @junctions[junction].arms
  stopping = if arms.size == 1 { arms } else { arms.filter(arm => @blocks[arm.block].is_busy) }
  [arm] = stopping else return none
  onward = @heading(arm).reversed()
  is_continued = arms.any(other => {
    onward.leftward(@heading(other)).abs() < onward.ahead(@heading(other))
  })

  if is_continued { none } else { onward }
}
