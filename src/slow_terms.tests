// Works out NOTES.md's terms from the map, without the searches that the program uses.

import ./campaign { Campaign }
import ./sidewalks { Curb, Sidewalks, curb_of }
import ./streets { End, Side }

pub fn ends(walks: Sidewalks, side: Side) -> List<Size> {
  End.all.map(end => walks.corner(curb_of(side, end)))
}

// The corners that can be reached from the start, or from an end of one of the sides.
pub fn corners_reached(walks: Sidewalks, sides: [Side], may_walk_blocks: Bool) -> Set<Size> {
  var reached = Set.of(sides.flat_map(side => ends(walks, side)))
  reached.add(walks.corner_of(walks.map.places[streets.start]))
  loop {
    size_before = reached.size
    for side in walks.map.sides() {
      block = walks.map.blocks[side.block]
      for end in End.all {
        curb = curb_of(side, end)
        if not reached.has(walks.corner(curb)) { continue }
        if may_walk_blocks { reached.extend(ends(walks, side)) }
        if not block.is_busy or block.crossings.has(end) {
          reached.add(walks.corner(Curb { ..curb, hand: side.hand.other() }))
        }
      }
    }

    if reached.size == size_before { return reached }
  }
}

// The eligible sides that aren't chosen, though the leaflets left over are enough for each.
pub fn passed_over(walks: Sidewalks, campaign: Campaign, chosen: [Side]) -> List<Side> {
  reachable = corners_reached(walks, [], may_walk_blocks: true)
  left_over = campaign.leaflets - chosen.sum(side => Int(walks.map.leaflets(side)))
  walks.map.sides().filter(side => {
    leaflets = walks.map.leaflets(side)
    not chosen.has(side)
      and 1 <= leaflets <= min(campaign.bag, left_over)
      and ends(walks, side).any(corner => reachable.has(corner))
      and walks.map.blocks[side.block].metres <= campaign.worth * leaflets
  })
}

// A side, with those of the others that adjoin it, or adjoin those, and so on.
pub fn estate_of(walks: Sidewalks, side: Side, all: [Side]) -> List<Side> {
  var estate: List<Side> = [side]
  loop {
    adjoining = corners_reached(walks, estate, may_walk_blocks: false)
    larger = all.filter(other => ends(walks, other).any(corner => adjoining.has(corner)))
    if larger.size == estate.size { return estate }
    estate = larger
  }
}
