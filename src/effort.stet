// How long the work takes. Effort is time, counted as the metres that could be walked in it.

import ./streets { Side, StreetMap }

pub const per_minute = 80
pub const per_leaflet = 20
pub const per_bag = 160

// A route that takes any longer than three hours has a rest, if there are rests.
pub const most_without_rest = 180 * per_minute

// A time is only an estimate, so it's printed rounded up to this many minutes.
pub const rounding_minutes = 5

pub fn of_delivering(map: StreetMap, side: Side) -> Int {
  map.blocks[side.block].metres + per_leaflet * map.leaflets(side)
}

pub fn of_delivering_all(map: StreetMap, sides: [Side]) -> Int {
  sides.sum(side => of_delivering(map, side))
}

// The time that NOTES.md allows for some work.
pub spec fn milliseconds(metres: Int, leaflets: Int, bags: Int) -> Int {
  750 * metres + 15_000 * leaflets + 120_000 * bags
}
