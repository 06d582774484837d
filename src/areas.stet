// An area that's being grown outward from the start, and what each further side would gain it.

import ./campaign { Campaign }
import ./effort
import ./reasons { available_sides }
import ./sidewalks { Curb, Sidewalks, curb_of }
import ./streets { Arm, Count, End, Side }
import ./terms { is_available, is_sound, is_suitable, left_over }

// A mailbox this far from the start is worth half as much as one next door.
pub const half_value_metres = 500

// A side that could be chosen.
pub data Candidate {
  side: Side,
  leaflets: Count,
  metres: Int,
  corners: (Size, Size),
  metres_from_start: Int,
}

pub type Area {
  pub readonly chosen: List<Side>,
  pub readonly leaflets_left: Int,
  pub readonly candidates: List<Candidate>,  // Unchosen, and with leaflets left for each.

  gaps: List<Int>,     // The walk from each corner to the nearest one that's covered.
  touched: Set<Size>,  // The clusters that have a corner that's covered.
}

pub fn candidates_beside(walks: Sidewalks, campaign: Campaign, chosen: [Side]) -> List<Candidate> {
  claim are_candidates(walks, campaign, chosen, result)
  claim every side: Side {
    if is_available(walks, campaign, chosen, side) {
      any candidate in result { candidate.side == side }
    }
  }

  from_start = walks.metres_from(walks.start_corner())
  available_sides(walks, campaign, chosen).map(side => {
    corners = walks.ends(side)
    (some(to_first), some(to_last)) = (from_start[corners.0], from_start[corners.1])
      else panic("a side leads from either of its ends to the other")
    Candidate {
      side,
      leaflets: walks.map.leaflets(side),
      metres: walks.map.blocks[side.block].metres,
      corners,
      metres_from_start: (to_first + to_last) / 2,
    }
  })
}

pub fn Area.new(
  walks: Sidewalks,
  campaign: Campaign,
  chosen: [Side],
  take candidates: List<Candidate>,
) -> Area {
  proved require is_sound(walks, campaign, chosen),
    are_candidates(walks, campaign, chosen, candidates)
  claim result.is_sound(walks, campaign)
  claim result.chosen == chosen and result.candidates == old candidates

  var area = Area {
    chosen: copy chosen,
    leaflets_left: campaign.leaflets - walks.map.leaflets_for(chosen),
    candidates,
    gaps: List.filled(walks.corner_count, Int.max_value()),
    touched: Set(),
  }

  var corners: List<Size> = [walks.start_corner()]
  for at, side in chosen {
    invariant every cluster: Size {
      (any corner in corners { walks.cluster(corner) == cluster })
        == touches(walks, chosen[..at], cluster)
    }

    (first, last) = walks.ends(side)
    corners.append([first, last])
  }

  area.cover(walks, corners)
  area
}

pub fn Area.add(edit self, walks: Sidewalks, candidate: Candidate) {
  proved require @candidates.has(candidate)
  claim every campaign: Campaign {
    if (old self).is_sound(walks, campaign) { @is_sound(walks, campaign) }
  }

  claim @grew_from(old self)

  @chosen.push(candidate.side)
  @leaflets_left -= candidate.leaflets
  @candidates.retain(other => other.side != candidate.side and other.leaflets <= @leaflets_left)
  @cover(walks, [candidate.corners.0, candidate.corners.1])
}

pub fn Area.add_blocks(edit self, walks: Sidewalks, blocks: Set<Size>) {
  claim every campaign: Campaign {
    if (old self).is_sound(walks, campaign) { @is_sound(walks, campaign) }
  }

  claim @grew_from(old self)

  while @best_bargain(other => blocks.has(other.side.block)) is some(candidate) {
    invariant every campaign: Campaign {
      if (old self).is_sound(walks, campaign) { @is_sound(walks, campaign) }
    }

    invariant @grew_from(old self)

    @add(walks, candidate)
  }
}

fn Area.cover(edit self, walks: Sidewalks, corners: [Size]) {
  claim every cluster: Size {
    @touched.has(cluster)
      == ((old @touched).has(cluster) or any corner in corners { walks.cluster(corner) == cluster })
  }

  for corner in corners { @touched.add(walks.cluster(corner)) }

  walks.explore(corners, (corner, metres) => {
    if metres >= @gaps[corner] { return false }
    @gaps[corner] = metres
    true
  })
}

pub fn Area.best_bargain(self, is_allowed: fn(Candidate) -> Bool) -> Candidate? {
  claim if result is some(best) { @candidates.has(best) }
  claim if result is none {
    every candidate in @candidates { not is_allowed(candidate) }
  }

  // A price is much quicker to work out than `is_allowed`, so it's compared first.
  var best: Candidate? = none, lowest = 0.0
  for candidate in @candidates {
    price = @price(candidate)
    if (best is none or price < lowest) and is_allowed(candidate) {
      best = candidate
      lowest = price
    }
  }

  best
}

// The metres that a side's leaflets are worth, less its walk. For a side that adjoins the area only
// its own length counts, even if the helper has to walk back, so its gain is never negative.
pub fn Area.gain(self, walks: Sidewalks, campaign: Campaign, candidate: Candidate) -> Int {
  walk = if @is_adjoining(walks, candidate) { 0 } else { @out_and_back(candidate) }
  candidate.surplus(campaign) - walk
}

pub fn Candidate.surplus(self, campaign: Campaign) -> Int { @leaflets * campaign.worth - @metres }

pub fn Area.is_adjoining(self, walks: Sidewalks, candidate: Candidate) -> Bool {
  @touched.has(walks.cluster(candidate.corners.0))
    or @touched.has(walks.cluster(candidate.corners.1))
}

// The walk out to one end of a side, and back from the other. It's least if that closes a loop.
pub fn Area.out_and_back(self, candidate: Candidate) -> Int {
  @gaps[candidate.corners.0] + @gaps[candidate.corners.1]
}

pub fn Area.price(self, candidate: Candidate) -> F64 {
  remoteness = F64(half_value_metres + candidate.metres_from_start)
  F64(@out_and_back(candidate) + candidate.metres) * remoteness / F64(candidate.leaflets)
}

// Only a quiet arm is sure to have both of its curbs in one cluster.
pub fn Area.has_reached(self, walks: Sidewalks, arm: Arm) -> Bool {
  @touched.has(walks.cluster(walks.corner(Curb { block: arm.block, end: arm.end, hand: :left })))
}

pub fn Area.sides_with(self, candidate: Candidate) -> List<Side> {
  proved require @candidates.has(candidate)
  claim every walks: Sidewalks {
    every campaign: Campaign {
      if @is_sound(walks, campaign) { is_sound(walks, campaign, result) }
    }
  }

  @chosen + [candidate.side]
}

// The effort of going out from the area to deliver a side, and coming back.
pub fn Area.effort_of(self, candidate: Candidate) -> Int {
  @out_and_back(candidate) + candidate.metres + effort.per_leaflet * candidate.leaflets
}

// An area with some more sides that may not be kept, and what they gain together.
pub type Trial { pub readonly area: Area, pub readonly gain: Int }

pub fn Trial.new(take area: Area) -> Trial { Trial { area, gain: 0 } }

pub fn Trial.add(edit self, walks: Sidewalks, campaign: Campaign, candidate: Candidate) {
  proved require @area.is_sound(walks, campaign), @area.candidates.has(candidate)
  claim @area.is_sound(walks, campaign) and @area.grew_from(old @area)

  @gain = @gain_with(walks, campaign, candidate)
  @area.add(walks, candidate)
}

pub fn Trial.gain_with(self, walks: Sidewalks, campaign: Campaign, candidate: Candidate) -> Int {
  @gain + @area.gain(walks, campaign, candidate)
}

// ## Terms for the claims

pub spec fn Area.is_sound(self, walks: Sidewalks, campaign: Campaign) -> Bool {
  is_sound(walks, campaign, @chosen)
    and @leaflets_left == left_over(walks, campaign, @chosen)
    and (every cluster: Size { @touched.has(cluster) == touches(walks, @chosen, cluster) })
    and are_candidates(walks, campaign, @chosen, @candidates)
}

pub spec fn Area.accounts_for(self, candidate: Candidate) -> Bool {
  @chosen.has(candidate.side) or @candidates.has(candidate) or candidate.leaflets > @leaflets_left
}

spec fn Area.mentions(self, side: Side) -> Bool {
  @chosen.has(side) or any candidate in @candidates { candidate.side == side }
}

pub spec fn Area.grew_from(self, earlier: Area) -> Bool {
  @leaflets_left <= earlier.leaflets_left
    and (every side in earlier.chosen { @chosen.has(side) })
    and (every side: Side {
      if @mentions(side) { earlier.mentions(side) }
    })
    and every candidate: Candidate {
      if earlier.accounts_for(candidate) { @accounts_for(candidate) }
    }
}

pub spec fn are_candidates(
  walks: Sidewalks,
  campaign: Campaign,
  chosen: [Side],
  candidates: [Candidate],
) -> Bool {
  every candidate in candidates {
    is_valid(walks, campaign, candidate)
      and candidate.leaflets <= left_over(walks, campaign, chosen)
      and not chosen.has(candidate.side)
  }
}

spec fn is_valid(walks: Sidewalks, campaign: Campaign, candidate: Candidate) -> Bool {
  is_suitable(walks, campaign, candidate.side)
    and candidate.leaflets == walks.map.takers(candidate.side)
    and candidate.metres == walks.map.blocks[candidate.side.block].metres
    and candidate.corners.0 == walks.corner(curb_of(candidate.side, :first))
    and candidate.corners.1 == walks.corner(curb_of(candidate.side, :last))
}

spec fn cluster_at(walks: Sidewalks, side: Side, end: End) -> Int {
  walks.cluster(walks.corner(curb_of(side, end)))
}

// Whether the start, or an end of a chosen side, is in a cluster.
spec fn touches(walks: Sidewalks, chosen: [Side], cluster: Int) -> Bool {
  cluster == walks.cluster(walks.start_corner()) or any side in chosen {
    cluster == cluster_at(walks, side, :first) or cluster == cluster_at(walks, side, :last)
  }
}
