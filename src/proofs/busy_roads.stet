// Lemmas that tie the points on a line to the code's arithmetic, which only looks at its ends.

part of busy_roads

// If a blend is at least `bound`, so is one of its ends, and likewise if it's at most that.
proof fn blend_is_between(from: Int, to: Int, at: Int, parts: Int, bound: Int) {
  require parts > 0, 0 <= at <= parts
  claim min(from, to) * parts <= blend(from, to, at, parts) <= max(from, to) * parts
  claim if blend(from, to, at, parts) >= bound * parts { max(from, to) >= bound }
  claim if blend(from, to, at, parts) <= bound * parts { min(from, to) <= bound }
}

proof fn blends_overlap(a: Int, b: Int, p: Int, q: Int, at: Int, other_at: Int, parts: Int) {
  require parts > 0, 0 <= at <= parts, 0 <= other_at <= parts
  require blend(a, b, at, parts) == blend(p, q, other_at, parts)
  claim min(a, b) <= max(p, q) and min(p, q) <= max(a, b)
}

spec fn overlaps(one: Line, other: Line) -> Bool {
  min(one.from.east, one.to.east) <= max(other.from.east, other.to.east)
    and min(one.from.north, one.to.north) <= max(other.from.north, other.to.north)
}

spec fn straddles(a: Int, b: Int) -> Bool { min(a, b) <= 0 <= max(a, b) }

// Whether a line isn't wholly to one side of another, or wholly beyond one of its ends.
spec fn reaches(one: Line, other: Line) -> Bool {
  way = other.to.less(other.from)
  (first, last) = (one.from.less(other.from), one.to.less(other.from))
  straddles(cross(way, first), cross(way, last))
    and max(dot(way, first), dot(way, last)) >= 0
    and min(dot(way, first), dot(way, last)) <= dot(way, way)
}

proof fn meeting_lines(one: Line, other: Line) {
  claim if meet(one, other) {
    meet(other, one) and overlaps(one, other) and overlaps(other, one)
  }

  claim if meet(one, other) { reaches(one, other) and reaches(other, one) }

  prove every at: Int, other_at: Int, parts: Int {
    if meet_at(one, other, at, other_at, parts) {
      meet(other, one)
        and overlaps(one, other)
        and overlaps(other, one)
        and reaches(one, other)
        and reaches(other, one)
    }
  } by {
    meeting_point(one, other, at, other_at, parts)
    meeting_point(other, one, other_at, at, parts)  // The same point, seen from the other line.
  }
}

proof fn meeting_point(one: Line, other: Line, at: Int, other_at: Int, parts: Int) {
  require meet_at(one, other, at, other_at, parts)
  claim overlaps(one, other), reaches(one, other)

  blends_overlap(one.from.east, one.to.east, other.from.east, other.to.east, at, other_at, parts)
  blends_overlap(
    one.from.north, one.to.north, other.from.north, other.to.north, at, other_at, parts,
  )
  way = other.to.less(other.from)
  line = Line { from: one.from.less(other.from), to: one.to.less(other.from) }
  point = line.point(at, parts)

  // The point is on the other line too, so it's a multiple of that line's direction.
  prove point.east == way.east * other_at and point.north == way.north * other_at
  multiple_is_in_line(way, point, other_at, parts)
  products_blend(way, line, at, parts)
  blend_is_between(cross(way, line.from), cross(way, line.to), at, parts, 0)
  blend_is_between(dot(way, line.from), dot(way, line.to), at, parts, 0)
}

proof fn multiple_is_in_line(way: Spot, point: Spot, times: Int, most: Int) {
  require point.east == way.east * times, point.north == way.north * times, 0 <= times <= most
  claim cross(way, point) == 0, 0 <= dot(way, point) <= dot(way, way) * most
}

proof fn products_blend(way: Spot, line: Line, at: Int, parts: Int) {
  claim cross(way, line.point(at, parts))
    == blend(cross(way, line.from), cross(way, line.to), at, parts)
  claim dot(way, line.point(at, parts)) == blend(dot(way, line.from), dot(way, line.to), at, parts)
}

// Whether `part / whole` times a length whose square is `squared` is from 0 to 20 m.
spec fn is_short(squared: Int, part: Int, whole: Int) -> Bool {
  (if whole > 0 { part >= 0 } else { part <= 0 })
    and part * part * squared <= (20 * whole) * (20 * whole)
}

spec fn is_near_origin(line: Line) -> Bool {
  min(line.from.east, line.to.east) <= 20
    and max(line.from.east, line.to.east) >= -20
    and min(line.from.north, line.to.north) <= 20
    and max(line.from.north, line.to.north) >= -20
}

// What a point just ahead implies of a line's two ends.
spec fn ends_fit(onward: Spot, line: Line) -> Bool {
  squared = dot(onward, onward)
  near = min(dot(onward, line.from), dot(onward, line.to))
  width = cross(onward, line.to) - cross(onward, line.from)
  straddles(cross(onward, line.from), cross(onward, line.to))
    and max(dot(onward, line.from), dot(onward, line.to)) >= 0
    and (near <= 0 or is_short(squared, near, squared))
    and (width == 0 or is_short(squared, cross(line.from, line.to), width))
}

proof fn line_ahead(onward: Spot, line: Line) {
  claim if is_just_ahead(onward, line) { is_near_origin(line) and ends_fit(onward, line) }

  prove every at: Int, parts: Int {
    if is_just_ahead_at(onward, line, at, parts) { is_near_origin(line) and ends_fit(onward, line) }
  } by {
    point_is_near(line, at, parts)
    point_ahead(onward, line, at, parts)
  }
}

proof fn point_is_near(line: Line, at: Int, parts: Int) {
  require parts > 0, 0 <= at <= parts
  require dot(line.point(at, parts), line.point(at, parts)) <= (20 * parts) * (20 * parts)
  claim is_near_origin(line)

  circle_is_in_square(line.point(at, parts), 20 * parts)
}

proof fn circle_is_in_square(point: Spot, radius: Int) {
  require radius > 0, dot(point, point) <= radius * radius
  claim -radius <= point.east <= radius, -radius <= point.north <= radius
}

proof fn point_ahead(onward: Spot, line: Line, at: Int, parts: Int) {
  require is_just_ahead_at(onward, line, at, parts)
  claim ends_fit(onward, line)

  point = line.point(at, parts)
  products_blend(onward, line, at, parts)
  blend_is_between(cross(onward, line.from), cross(onward, line.to), at, parts, 0)
  blend_is_between(dot(onward, line.from), dot(onward, line.to), at, parts, 0)
  near = min(dot(onward, line.from), dot(onward, line.to))
  if near > 0 { nearer_is_short(onward, point, parts, near) }
  width = cross(onward, line.to) - cross(onward, line.from)
  if width != 0 {
    multiple_is_short(onward, point, parts, cross(line.from, line.to), width)
  }
}

proof fn nearer_is_short(way: Spot, point: Spot, parts: Int, near: Int) {
  require parts > 0, near > 0, near * parts <= dot(way, point)
  require cross(way, point) == 0, dot(point, point) <= (20 * parts) * (20 * parts)
  claim is_short(dot(way, way), near, dot(way, way))

  (squared, ahead) = (dot(way, way), dot(way, point))
  prove ahead * ahead + cross(way, point) * cross(way, point) == squared * dot(point, point)
  product_grows(near * parts, near * parts, ahead, ahead)
}

proof fn multiple_is_short(way: Spot, point: Spot, parts: Int, part: Int, whole: Int) {
  require parts > 0, whole != 0, way.east != 0 or way.north != 0
  require whole * point.east == parts * part * way.east,
    whole * point.north == parts * part * way.north
  require dot(way, point) >= 0, dot(point, point) <= (20 * parts) * (20 * parts)
  claim is_short(dot(way, way), part, whole)

  squared = dot(way, way)
  prove whole * dot(way, point) == parts * part * squared
  prove whole * whole * dot(point, point) == part * part * squared * (parts * parts)
  mul_monotonic(dot(point, point), (20 * parts) * (20 * parts), whole * whole)
}

spec fn spot(offset: Heading) -> Spot { Spot { east: offset.east, north: offset.north } }

spec fn Bounds.holds(self, point: Spot) -> Bool {
  @west <= point.east <= @east and @south <= point.north <= @north
}

spec fn are_bounds_of(map: StreetMap, bounds: [Bounds]) -> Bool {
  bounds.size == map.blocks.size and every number, block in map.blocks {
    bounds[number].holds(spot_of(map, block.first))
      and bounds[number].holds(spot_of(map, block.last))
  }
}
