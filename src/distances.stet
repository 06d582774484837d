// The walking distances between the corners that a plan has to connect.

import ./sidewalks { Sidewalks }

// A corner's number in a table of distances.
pub type Spot = Size

pub type Distances { spot_by_corner: List<Spot?>, pub readonly spot_count: Size, metres: List<Int> }

// All of the corners have to be reachable from one another. They're numbered in order, and repeats
// are ignored.
pub fn Distances.new(walks: Sidewalks, corners: [Size]) -> Distances {
  claim result.spot_count <= corners.size

  distinct = Set.of(corners).keys()
  count = distinct.size
  var spot_by_corner = List<Spot?>.filled(walks.corner_count, none)
  for spot, corner in distinct { spot_by_corner[corner] = spot }

  var metres = List.filled(count * count, 0)
  metres.parallel_chunks(count, (first, edit row) => {
    var missing = count
    walks.explore([distinct[first / count]], (corner, distance) => {
      if spot_by_corner[corner] is some(spot) {
        row[spot] = distance
        missing -= 1
      }

      missing > 0
    })

    if missing > 0 { panic("the corners are connected") }
  })

  Distances { spot_by_corner, spot_count: count, metres }
}

pub fn Distances.spot(self, corner: Size) -> Spot {
  @spot_by_corner[corner] else panic("the corner is in the table")
}

// It's the same in both directions.
pub fn Distances.between(self, from: Spot, to: Spot) -> Int { @metres[from * @spot_count + to] }
