// The terms in which NOTES.md's rules on choosing sides are claimed. They repeat the program on
// purpose, so keep them apart from the code that they check.

import ./campaign { Campaign }
import ./sidewalks { Sidewalks, curb_of }
import ./streets { Side }

// No side is chosen twice, or is longer than its leaflets are worth. Each has leaflets that fit in
// a bag, and there are enough for all.
pub spec fn is_sound(walks: Sidewalks, campaign: Campaign, chosen: [Side]) -> Bool {
  has_no_repeats(chosen)
    and (every side in chosen { is_suitable(walks, campaign, side) })
    and left_over(walks, campaign, chosen) >= 0
}

// Nobody is left holding enough leaflets for an eligible side that adjoins the plan, unless that
// side is `excused`.
pub spec fn is_complete(
  walks: Sidewalks,
  campaign: Campaign,
  chosen: [Side],
  excused: Set<Side>,
) -> Bool {
  every side: Side {
    if is_available(walks, campaign, chosen, side) and adjoins(walks, chosen, side) {
      excused.has(side)
    }
  }
}

pub spec fn left_over(walks: Sidewalks, campaign: Campaign, chosen: [Side]) -> Int {
  campaign.leaflets - chosen.sum(side => walks.map.takers(side))
}

// Whether a side is eligible, if it can be reached.
pub spec fn is_suitable(walks: Sidewalks, campaign: Campaign, side: Side) -> Bool {
  side.block < walks.map.blocks.size
    and 0 < walks.map.takers(side) <= campaign.largest_bag()
    and walks.map.blocks[side.block].metres <= walks.map.takers(side) * campaign.worth
}

// Whether a side is eligible and uncovered, and there are enough leaflets left over for it.
pub spec fn is_available(walks: Sidewalks, campaign: Campaign, chosen: [Side], side: Side) -> Bool {
  is_suitable(walks, campaign, side)
    and (can_be_reached(walks, side) or is_found_by_search(walks, side))
    and not chosen.has(side)
    and walks.map.takers(side) <= left_over(walks, campaign, chosen)
}

pub spec fn can_be_reached(walks: Sidewalks, side: Side) -> Bool {
  walks.has_walk(walks.start_corner(), walks.corner(curb_of(side, :first)))
    or walks.has_walk(walks.start_corner(), walks.corner(curb_of(side, :last)))
}

// That the search finds only sides that can be reached isn't proved, so `is_available` allows for
// both.
spec fn is_found_by_search(walks: Sidewalks, side: Side) -> Bool {
  reached = walks.corners_reached(walks.start_corner())
  reached.has(walks.corner(curb_of(side, :first)))
    or reached.has(walks.corner(curb_of(side, :last)))
}

pub spec fn adjoins(walks: Sidewalks, chosen: [Side], side: Side) -> Bool {
  is_next_to(walks, walks.start_corner(), side) or any other in chosen {
    is_next_to(walks, walks.corner(curb_of(other, :first)), side)
      or is_next_to(walks, walks.corner(curb_of(other, :last)), side)
  }
}

spec fn is_next_to(walks: Sidewalks, corner: Size, side: Side) -> Bool {
  walks.is_just_across(corner, walks.corner(curb_of(side, :first)))
    or walks.is_just_across(corner, walks.corner(curb_of(side, :last)))
}

spec fn has_no_repeats(sides: [Side]) -> Bool {
  every i in 0..sides.size {
    every j in 0..i { sides[i] != sides[j] }
  }
}
