// Picks the street sides to cover, by growing an area outward from the start.

import ./campaign { Campaign }
import ./sidewalks { Sidewalks, curb_of }
import ./streets { Count, Side }

// A mailbox this far from the start is worth half as much as one next door.
const half_value_metres = 500

pub type Obstacle = unreachable | more_than_a_bag | too_sparse

// A side that has mailboxes which take leaflets, but that can't be chosen.
pub data LeftOut { side: Side, obstacle: Obstacle }

pub data Selection { chosen: List<Side>, left_out: List<LeftOut> }

data Candidate {
  side: Side,
  leaflets: Count,
  metres: Int,
  corners: (Size, Size),
  metres_from_start: Int,
}

pub fn choose(walks: Sidewalks, campaign: Campaign) -> Selection {
  // No side is chosen twice, each has leaflets that fit in a bag, and there are enough for all.
  claim has_no_repeats(result.chosen)
  claim every side in result.chosen { 0 < walks.map.leaflets(side) <= campaign.bag }
  claim result.chosen.sum(side => walks.map.leaflets(side)) <= campaign.leaflets

  from_start = walks.metres_from(walks.corner_of(walks.map.places[streets.start]))
  var candidates = List<Candidate>(), left_out = List<LeftOut>()
  for side in walks.map.sides() {
    leaflets = walks.map.leaflets(side)
    if leaflets == 0 { continue }
    metres = walks.map.blocks[side.block].metres
    first = walks.corner(curb_of(side, :first))
    last = walks.corner(curb_of(side, :last))
    (some(to_first), some(to_last)) = (from_start[first], from_start[last]) else {
      left_out.push(LeftOut { side, obstacle: :unreachable })
      continue
    }

    if leaflets > campaign.bag {
      left_out.push(LeftOut { side, obstacle: :more_than_a_bag })
    } else if metres > leaflets * campaign.worth {
      left_out.push(LeftOut { side, obstacle: :too_sparse })
    } else {
      metres_from_start = (to_first + to_last) / 2
      candidates.push(Candidate {
        side,
        leaflets,
        metres,
        corners: (first, last),
        metres_from_start,
      })
    }
  }

  Selection { chosen: grow_area(walks, campaign, candidates), left_out }
}

spec fn is_eligible(walks: Sidewalks, campaign: Campaign, candidate: Candidate) -> Bool {
  candidate.side.block < walks.map.blocks.size
    and candidate.leaflets == walks.map.leaflets(candidate.side)
    and 0 < candidate.leaflets <= campaign.bag
}

spec fn has_no_repeats(sides: [Side]) -> Bool {
  every i in 0..sides.size {
    every j in 0..i { sides[i] != sides[j] }
  }
}

// Keeps adding the best bargain that there are leaflets for. The last few may cost more walking
// than they're worth, and are dropped. They can't be judged one at a time, as the first side of a
// distant estate is a bad bargain that leads to good ones.
fn grow_area(walks: Sidewalks, campaign: Campaign, take candidates: List<Candidate>) -> List<Side> {
  proved require every candidate in candidates { is_eligible(walks, campaign, candidate) }
  claim has_no_repeats(result)
  claim every side in result { 0 < walks.map.leaflets(side) <= campaign.bag }
  claim result.sum(side => walks.map.leaflets(side)) <= campaign.leaflets

  var area = Area(walks), chosen = List<Side>(), on_trial = List<Side>()
  var leaflets_left: Int = campaign.leaflets, trial_gain = 0
  candidates.retain(candidate => candidate.leaflets <= leaflets_left)
  while candidates.find_min_by(candidate => area.price(candidate)) is some(index) {
    invariant has_no_repeats(chosen + on_trial)
    invariant every side in chosen + on_trial { 0 < walks.map.leaflets(side) <= campaign.bag }
    invariant leaflets_left >= 0
      and leaflets_left
        == campaign.leaflets
          - chosen.sum(side => walks.map.leaflets(side))
          - on_trial.sum(side => walks.map.leaflets(side))
    invariant every candidate in candidates {
      is_eligible(walks, campaign, candidate)
        and candidate.leaflets <= leaflets_left
        and not (chosen + on_trial).has(candidate.side)
    }

    best = candidates[index]
    leaflets_left -= best.leaflets
    candidates.retain(other => other.side != best.side and other.leaflets <= leaflets_left)
    on_trial.push(best.side)
    trial_gain += best.leaflets * campaign.worth - area.extra_metres(best)
    area.cover(walks, [best.corners.0, best.corners.1])
    if trial_gain >= 0 {
      chosen.extend(on_trial)
      on_trial.clear()
      trial_gain = 0
    }
  }

  chosen
}

// The walk from each corner to the nearest one that's covered already.
type Area { gaps: List<Int> }

fn Area.new(walks: Sidewalks) -> Area {
  var area = Area { gaps: List.filled(walks.corner_count, Int.max_value()) }
  area.cover(walks, [walks.corner_of(walks.map.places[streets.start])])
  area
}

fn Area.cover(edit self, walks: Sidewalks, corners: [Size]) {
  walks.explore(corners, (corner, metres) => {
    if metres >= @gaps[corner] { return false }
    @gaps[corner] = metres
    true
  })
}

// The walk out to a side, along it and back. It's least for a side that closes a loop.
fn Area.extra_metres(self, candidate: Candidate) -> Int {
  @gaps[candidate.corners.0] + candidate.metres + @gaps[candidate.corners.1]
}

fn Area.price(self, candidate: Candidate) -> F64 {
  remoteness = F64(half_value_metres + candidate.metres_from_start)
  F64(@extra_metres(candidate)) * remoteness / F64(candidate.leaflets)
}
