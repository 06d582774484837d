// Numbers the corners of a map. A corner is the ground between two roads that leave a junction.

import ./compass { Heading, is_before }
import ./streets { Hand, StreetMap }

// Where someone stands at a junction: in a direction from its middle, just to one side of that
// line.
pub data Stance { junction: Size, heading: Heading, hand: Hand }

// Whether a road is passed on the way round to here, counterclockwise from east.
fn Stance.is_past(self, road: Heading) -> Bool {
  claim result == is_beyond(self, road)

  if @hand is :left { not @heading.comes_before(road) } else { road.comes_before(@heading) }
}

spec fn is_beyond(stance: Stance, road: Heading) -> Bool {
  match stance.hand {
    :left => not is_before(stance.heading, road)
    :right => is_before(road, stance.heading)
  }
}

// Whether someone can go round from one stance to the other without stepping over a road. Either no
// road is between them, or all are, and then the other way round is clear.
pub spec fn is_clear_between(one: Stance, other: Stance, roads: [Heading]) -> Bool {
  (every road in roads { is_beyond(one, road) == is_beyond(other, road) })
    or every road in roads { is_beyond(one, road) != is_beyond(other, road) }
}

pub type Corners {
  pub readonly spokes: List<List<Heading>>,  // By junction.
  pub readonly count: Size,
  first: List<Size>,  // By junction. A junction's corners are numbered in a row.
}
  claim @first.size == @spokes.size
  claim every later in 0..@first.size {
    every junction in 0..later { @first[junction] + @spokes[junction].size <= @first[later] }
  }

pub fn Corners.new(map: StreetMap) -> Corners {
  claim result.spokes.size == map.junctions.size
  claim every junction, roads in result.spokes { roads == map.spokes(junction) }

  spokes = List.filled_by(map.junctions.size, junction => map.spokes(junction))
  var count: Size = 0, first = List<Size>()
  for roads in spokes {
    first.push(count)
    count += roads.size
  }

  Corners { spokes, count, first }
}

// The corner after the last road that's passed on the way round to a stance.
pub fn Corners.at(self, stance: Stance) -> Size {
  claim @is_at(stance, result)

  roads = @spokes[stance.junction]
  passed = roads.count(road => stance.is_past(road))
  @first[stance.junction] + (passed - 1).floor_mod(roads.size)
}

pub spec fn Corners.is_at(self, stance: Stance, corner: Int) -> Bool {
  roads = @spokes.get(stance.junction) else return false
  roads.size > 0 and corner == @first[stance.junction] + position(stance, roads)
}

spec fn position(stance: Stance, roads: [Heading]) -> Int {
  passed = roads.count(road => is_beyond(stance, road))
  if passed == 0 { roads.size - 1 } else { passed - 1 }
}

// Two stances have the same corner only if they're at one junction, with no road between them.
pub proof fn corner_is_clear(corners: Corners, corner: Int, one: Stance, other: Stance) {
  require corners.is_at(one, corner), corners.is_at(other, corner)
  require every road in corners.spokes[one.junction] { road.has_length() }
  claim one.junction == other.junction
  claim is_clear_between(one, other, corners.spokes[one.junction])

  roads = corners.spokes[one.junction]

  // One of the two is past every road that the other is.
  prove every a in roads {
    every b in roads { not (parts(a, one, other) and parts(b, other, one)) }
  } by {
    compass.order_is_transitive(a, b, one.heading)
    compass.order_is_transitive(b, a, one.heading)
    compass.order_is_transitive(a, b, other.heading)
    compass.order_is_transitive(b, a, other.heading)
  }

  same_count_same_roads(one, other, roads)
}

spec fn parts(road: Heading, earlier: Stance, later: Stance) -> Bool {
  is_beyond(later, road) and not is_beyond(earlier, road)
}

proof fn same_count_same_roads(one: Stance, other: Stance, roads: [Heading]) {
  require every a in roads {
    every b in roads { not (parts(a, one, other) and parts(b, other, one)) }
  }

  claim if position(one, roads) == position(other, roads) { is_clear_between(one, other, roads) }
}
