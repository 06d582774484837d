// Picks the street sides to cover, by growing an area outward from the start.

import ./campaign { Campaign }
import ./sidewalks { Sidewalks, curb_of }
import ./streets { Count, Side }

// A mailbox this far from the start is worth half as much as one next door.
const half_value_metres = 500

pub type Obstacle = unreachable | more_than_a_bag | too_sparse | too_far

// A side that has mailboxes which take leaflets, but that can't be chosen.
pub data LeftOut { side: Side, obstacle: Obstacle }

pub data Selection { chosen: List<Side>, left_out: List<LeftOut> }

data Candidate {
  side: Side,
  leaflets: Count,
  metres: Int,
  corners: (Size, Size),
  metres_from_start: Int,
}

pub fn choose(walks: Sidewalks, campaign: Campaign) -> Selection {
  // No side is chosen twice, each has leaflets that fit in a bag, and there are enough for all.
  claim has_no_repeats(result.chosen)
  claim every side in result.chosen { 0 < walks.map.leaflets(side) <= campaign.bag }
  claim result.chosen.sum(side => walks.map.leaflets(side)) <= campaign.leaflets

  from_start = walks.metres_from(walks.corner_of(walks.map.places[streets.start]))
  var candidates = List<Candidate>(), left_out = List<LeftOut>()
  for side in walks.map.sides() {
    leaflets = walks.map.leaflets(side)
    if leaflets == 0 { continue }
    metres = walks.map.blocks[side.block].metres
    first = walks.corner(curb_of(side, :first))
    last = walks.corner(curb_of(side, :last))
    (some(to_first), some(to_last)) = (from_start[first], from_start[last]) else {
      left_out.push(LeftOut { side, obstacle: :unreachable })
      continue
    }

    if leaflets > campaign.bag {
      left_out.push(LeftOut { side, obstacle: :more_than_a_bag })
    } else if metres > leaflets * campaign.worth {
      left_out.push(LeftOut { side, obstacle: :too_sparse })
    } else {
      metres_from_start = (to_first + to_last) / 2
      candidates.push(Candidate {
        side,
        leaflets,
        metres,
        corners: (first, last),
        metres_from_start,
      })
    }
  }

  area = grow_area(walks, campaign, candidates)
  passed_over = area.candidates.map(other => LeftOut { side: other.side, obstacle: :too_far })
  Selection { chosen: area.chosen, left_out: left_out + passed_over }
}

spec fn is_eligible(walks: Sidewalks, campaign: Campaign, candidate: Candidate) -> Bool {
  candidate.side.block < walks.map.blocks.size
    and candidate.leaflets == walks.map.leaflets(candidate.side)
    and 0 < candidate.leaflets <= campaign.bag
}

spec fn has_no_repeats(sides: [Side]) -> Bool {
  every i in 0..sides.size {
    every j in 0..i { sides[i] != sides[j] }
  }
}

// Keeps adding the best bargain that there are leaflets for, until no side is worth its walk.
fn grow_area(walks: Sidewalks, campaign: Campaign, candidates: [Candidate]) -> Area {
  proved require every candidate in candidates { is_eligible(walks, campaign, candidate) }
  claim result.is_sound(walks, campaign)

  var area = Area(walks, campaign, candidates)
  while area.best_bargain() is some(best) {
    invariant area.is_sound(walks, campaign)

    if area.gain(walks, campaign, best) >= 0 {
      area.add(walks, best)
    } else if area.after_trial(walks, campaign) is some(larger) {
      area = larger
    } else {
      if area.best_worth_its_walk(walks, campaign) is none { break }

      // A trial that fails is slow, so there isn't another until all of these have been added.
      while area.best_worth_its_walk(walks, campaign) is some(next) {
        invariant area.is_sound(walks, campaign)

        area.add(walks, next)
      }
    }
  }

  area
}

type Area {
  chosen: List<Side>,
  leaflets_left: Int,
  candidates: List<Candidate>,  // Those that aren't chosen, and that there are leaflets left for.
  gaps: List<Int>,              // The walk from each corner to the nearest one that's covered.
  is_touched: List<Bool>,       // Whether each cluster has a corner that's covered.
}

spec fn Area.is_sound(self, walks: Sidewalks, campaign: Campaign) -> Bool {
  has_no_repeats(@chosen)
    and (every side in @chosen {
      side.block < walks.map.blocks.size and 0 < walks.map.leaflets(side) <= campaign.bag
    })
    and @leaflets_left >= 0
    and @leaflets_left == campaign.leaflets - @chosen.sum(side => walks.map.leaflets(side))
    and every candidate in @candidates {
      is_eligible(walks, campaign, candidate)
        and candidate.leaflets <= @leaflets_left
        and not @chosen.has(candidate.side)
    }
}

fn Area.new(walks: Sidewalks, campaign: Campaign, candidates: [Candidate]) -> Area {
  var area = Area {
    chosen: [],
    leaflets_left: campaign.leaflets,
    candidates: candidates.filter(candidate => candidate.leaflets <= campaign.leaflets),
    gaps: List.filled(walks.corner_count, Int.max_value()),
    is_touched: List.filled(walks.corner_count, false),
  }

  area.cover(walks, [walks.corner_of(walks.map.places[streets.start])])
  area
}

fn Area.add(edit self, walks: Sidewalks, candidate: Candidate) {
  @chosen.push(candidate.side)
  @leaflets_left -= candidate.leaflets
  @candidates.retain(other => other.side != candidate.side and other.leaflets <= @leaflets_left)
  @cover(walks, [candidate.corners.0, candidate.corners.1])
}

fn Area.cover(edit self, walks: Sidewalks, corners: [Size]) {
  for corner in corners { @is_touched[walks.cluster(corner)] = true }

  walks.explore(corners, (corner, metres) => {
    if metres >= @gaps[corner] { return false }
    @gaps[corner] = metres
    true
  })
}

// The first side of a distant estate isn't worth its walk, but leads to others that make up for it.
// So this adds the best bargains until they're worth their walk together, if they ever are.
fn Area.after_trial(self, walks: Sidewalks, campaign: Campaign) -> Area? {
  proved require @is_sound(walks, campaign)
  claim if result is some(larger) { larger.is_sound(walks, campaign) }

  var trial = self, gain = 0
  while trial.best_bargain() is some(best) {
    invariant trial.is_sound(walks, campaign)

    gain += trial.gain(walks, campaign, best)
    trial.add(walks, best)
    if gain >= 0 { return trial }
  }

  none
}

fn Area.best_bargain(self) -> Candidate? { @candidates.min_by(candidate => @price(candidate)) }

fn Area.best_worth_its_walk(self, walks: Sidewalks, campaign: Campaign) -> Candidate? {
  worthwhile = @candidates.filter(candidate => @gain(walks, campaign, candidate) >= 0)
  worthwhile.min_by(candidate => @price(candidate))
}

// The metres that a side's leaflets are worth, less its walk. For a side that adjoins the area only
// its own length counts, even if the helper has to walk back, so its gain is never negative.
fn Area.gain(self, walks: Sidewalks, campaign: Campaign, candidate: Candidate) -> Int {
  is_adjoining = @is_touched[walks.cluster(candidate.corners.0)]
    or @is_touched[walks.cluster(candidate.corners.1)]
  metres = if is_adjoining { candidate.metres } else { @extra_metres(candidate) }
  candidate.leaflets * campaign.worth - metres
}

// The walk out to a side, along it and back. It's least for a side that closes a loop.
fn Area.extra_metres(self, candidate: Candidate) -> Int {
  @gaps[candidate.corners.0] + candidate.metres + @gaps[candidate.corners.1]
}

fn Area.price(self, candidate: Candidate) -> F64 {
  remoteness = F64(half_value_metres + candidate.metres_from_start)
  F64(@extra_metres(candidate)) * remoteness / F64(candidate.leaflets)
}
