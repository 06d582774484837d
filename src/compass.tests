type Offset = Int where -1000 <= it <= 1000

fn degrees(heading: Heading) -> F64 {
  angle = F64(heading.north).atan2(F64(heading.east)).to_degrees()
  if angle < 0.0 { angle + 360.0 } else { angle }
}

test "headings are ordered as their angles are" (a: (Offset, Offset), b: (Offset, Offset)) {
  if a == (0, 0) or b == (0, 0) { return }
  first = Heading { east: a.0, north: a.1 }
  second = Heading { east: b.0, north: b.1 }
  expect first.comes_before(second) == (degrees(first) < degrees(second) - 1e-9)
}

test "the nearest point is at most half a step away" (east: Offset, north: Offset) {
  if east == 0 and north == 0 { return }
  heading = Heading { east, north }
  apart = (degrees(heading) - degrees(heading.nearest_point().heading())).abs()
  expect apart < 23.0 or apart > 337.0
}

test "a point is found by its word" {
  point = each(Point.all)
  expect Point.from_word(point.word) == point
  expect Point.from_word("up") is none
}

fn turn_from_north(east: Int, north: Int) -> Turn {
  Point.north.heading().turn_to(Heading { east, north })
}

test turn_from_north {
  0, 1   => :straight
  1, 10  => :straight
  -1, 1  => :bear_left
  1, 1   => :bear_right
  -1, 0  => :left
  1, 0   => :right
  -1, -1 => :left
  1, -10 => :back
  0, -1  => :back
}

expect Point.north.heading().turned_left() == Point.west.heading()
expect Point.north.heading().turned_right() == Point.east.heading()
