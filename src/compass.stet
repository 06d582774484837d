// Directions on the map. They're kept as whole numbers, so comparing two is exact.

// A direction, as so many metres east and north. Its length doesn't matter.
pub data Heading { east: Int, north: Int }

pub table Point | word: Str    | x: Int | y: Int {
  north         | "north"      | 0      | 1
  north_east    | "north-east" | 1      | 1
  east          | "east"       | 1      | 0
  south_east    | "south-east" | 1      | -1
  south         | "south"      | 0      | -1
  south_west    | "south-west" | -1     | -1
  west          | "west"       | -1     | 0
  north_west    | "north-west" | -1     | 1
}

pub type Turn = straight | bear_left | left | bear_right | right | back

pub fn Point.from_word(word: Str) -> Point? { Point.all.first_where(point => point.word == word) }

pub fn Point.heading(self) -> Heading { Heading { east: @x, north: @y } }

pub fn Heading.reversed(self) -> Heading { Heading { east: -@east, north: -@north } }

pub fn Heading.turned_left(self) -> Heading { Heading { east: -@north, north: @east } }

pub fn Heading.turned_right(self) -> Heading { Heading { east: @north, north: -@east } }

// Positive if `other` points ahead, and negative if it points behind.
pub fn Heading.ahead(self, other: Heading) -> Int { @east * other.east + @north * other.north }

// Positive if `other` points to the left, and negative if it points to the right.
pub fn Heading.leftward(self, other: Heading) -> Int { @east * other.north - @north * other.east }

pub fn Heading.is_same_way(self, other: Heading) -> Bool {
  @leftward(other) == 0 and @ahead(other) > 0
}

// Whether the shorter turn from this heading to `end` goes past `other`, or stops at it.
pub fn Heading.passes(self, other: Heading, end: Heading) -> Bool {
  sense = @leftward(end).sign()
  sense * @leftward(other) > 0 and sense * other.leftward(end) >= 0
}

// Orders headings counterclockwise, beginning with east.
pub fn Heading.comes_before(self, other: Heading) -> Bool {
  claim result == is_before(self, other)

  if @is_in_first_half() == other.is_in_first_half() {
    @leftward(other) > 0
  } else {
    @is_in_first_half()
  }
}

fn Heading.is_in_first_half(self) -> Bool { @north > 0 or (@north == 0 and @east > 0) }

pub spec fn Heading.has_length(self) -> Bool { @east != 0 or @north != 0 }

// Whether `a` is at a smaller angle from east than `b`. Angles from 180 degrees on are the lower
// half.
pub spec fn is_before(a: Heading, b: Heading) -> Bool {
  if is_upper(a) != is_upper(b) { is_upper(a) } else { a.east * b.north > a.north * b.east }
}

spec fn is_upper(heading: Heading) -> Bool {
  if heading.north == 0 { heading.east > 0 } else { heading.north > 0 }
}

// If `a` isn't after `b`, it's before all that `b` is before, and `b` is after all that `a` is
// after.
pub proof fn order_is_transitive(a: Heading, b: Heading, other: Heading) {
  require a.has_length(), b.has_length()
  claim if not is_before(b, a) and is_before(b, other) { is_before(a, other) }
  claim if not is_before(b, a) and is_before(other, a) { is_before(other, b) }
  claim not (is_before(a, b) and is_before(b, a))

  // Within one half, each comparison is the sign of a cross product, and this ties the three.
  ab = a.east * b.north - a.north * b.east
  bc = b.east * other.north - b.north * other.east
  ac = a.east * other.north - a.north * other.east
  prove ac * b.north == ab * other.north + bc * a.north  // So ac's sign follows from the others.
}

pub fn Heading.nearest_point(self) -> Point {
  // 5 in 12 is very nearly the slope halfway between two points.
  east = if 12 * @east.abs() < 5 * @north.abs() { 0 } else { @east.sign() }
  north = if 12 * @north.abs() < 5 * @east.abs() { 0 } else { @north.sign() }
  Point.all.first_where(point => point.x == east and point.y == north)
    else panic("a heading has some length")
}

// The limits between the kinds of turn are at about 18, 63 and 162 degrees.
pub fn Heading.turn_to(self, next: Heading) -> Turn {
  ahead = @ahead(next)
  leftward = @leftward(next)
  if 3 * leftward.abs() < ahead { return :straight }
  if 3 * leftward.abs() < -ahead { return :back }
  if leftward.abs() < 2 * ahead {
    return if leftward > 0 { :bear_left } else { :bear_right }
  }

  if leftward > 0 { :left } else { :right }
}
