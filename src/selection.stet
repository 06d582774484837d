// Picks the street sides to cover, by growing an area outward from the start.

import graph
import ./campaign { Campaign }
import ./sidewalks { Sidewalks, curb_of }
import ./streets { Count, End, Side }

// A mailbox this far from the start is worth half as much as one next door.
const half_value_metres = 500

// Limits the time and memory of a trial that makes one loss after another.
const max_forks = 50

pub type Obstacle = unreachable | more_than_a_bag | too_sparse | too_far

// A side that has mailboxes which take leaflets, and why it isn't chosen.
pub data LeftOut { side: Side, obstacle: Obstacle }

pub data Selection { chosen: List<Side>, left_out: List<LeftOut> }

data Candidate {
  side: Side,
  leaflets: Count,
  metres: Int,
  corners: (Size, Size),
  metres_from_start: Int,
}

pub fn choose(walks: Sidewalks, campaign: Campaign) -> Selection {
  // No side is chosen twice, each has leaflets that fit in a bag, and there are enough for all.
  claim has_no_repeats(result.chosen)
  claim every side in result.chosen { 0 < walks.map.leaflets(side) <= campaign.bag }
  claim result.chosen.sum(side => walks.map.leaflets(side)) <= campaign.leaflets

  // No chosen side is longer than its leaflets are worth.
  claim every side in result.chosen {
    walks.map.blocks[side.block].metres <= walks.map.leaflets(side) * campaign.worth
  }

  // No side goes missing while there are leaflets for it.
  spec left_over = campaign.leaflets - result.chosen.sum(side => walks.map.leaflets(side))
  claim every side in walks.map.sides() {
    if 0 < walks.map.leaflets(side) <= left_over {
      result.chosen.has(side) or any entry in result.left_out { entry.side == side }
    }
  }

  // No side is listed twice, or both chosen and listed, or listed if it takes no leaflets.
  claim every side: Side {
    result.chosen.count_of(side) + result.left_out.count(entry => entry.side == side) <= 1
  }

  claim every entry in result.left_out { walks.map.leaflets(entry.side) > 0 }

  // Nobody is left holding enough leaflets for an eligible side that adjoins the plan.
  claim every side in walks.map.sides() {
    if 0 < walks.map.leaflets(side) <= min(campaign.bag, left_over)
        and walks.map.blocks[side.block].metres <= walks.map.leaflets(side) * campaign.worth
        and can_be_reached(walks, side)
        and adjoins(walks, result.chosen, side) {
      result.chosen.has(side)
    }
  }

  // No side is listed with a false reason.
  claim every entry in result.left_out { is_true_reason(walks, campaign, result.chosen, entry) }
  claim every entry in result.left_out {
    if entry.obstacle is :too_far { walks.map.leaflets(entry.side) <= left_over }
  }

  reached = walks.corners_reached(walks.start_corner())
  from_start = walks.metres_from(walks.start_corner())
  var candidates = List<Candidate>(), left_out = List<LeftOut>()
  sides = walks.map.sides()
  for at, side in sides {
    invariant every entry in left_out {
      entry.obstacle != :too_far and is_true_reason(walks, campaign, [], entry)
    }

    invariant every other: Side {
      left_out.count(entry => entry.side == other) + times_among(candidates, other)
        <= sides[..at].count_of(other)
    }

    invariant every done in sides[..at] {
      walks.map.leaflets(done) == 0
        or (any entry in left_out { entry.side == done })
        or (any candidate in candidates { candidate.side == done })
    }

    leaflets = walks.map.leaflets(side)
    if leaflets == 0 { continue }
    metres = walks.map.blocks[side.block].metres
    first = walks.corner(curb_of(side, :first))
    last = walks.corner(curb_of(side, :last))
    if not reached.has(first) and not reached.has(last) {
      left_out.push(LeftOut { side, obstacle: :unreachable })
    } else if leaflets > campaign.bag {
      left_out.push(LeftOut { side, obstacle: :more_than_a_bag })
    } else if metres > leaflets * campaign.worth {
      left_out.push(LeftOut { side, obstacle: :too_sparse })
    } else {
      (some(to_first), some(to_last)) = (from_start[first], from_start[last])
        else panic("a side leads from either of its ends to the other")
      metres_from_start = (to_first + to_last) / 2
      candidates.push(Candidate {
        side,
        leaflets,
        metres,
        corners: (first, last),
        metres_from_start,
      })
    }
  }

  area = grow_area(walks, campaign, candidates)
  passed_over = area.candidates.map(other => LeftOut { side: other.side, obstacle: :too_far })
  prove every side: Side {
    passed_over.count(entry => entry.side == side) == times_among(area.candidates, side)
  }

  Selection { chosen: area.chosen, left_out: left_out + passed_over }
}

spec fn is_valid(walks: Sidewalks, campaign: Campaign, candidate: Candidate) -> Bool {
  candidate.side.block < walks.map.blocks.size
    and candidate.leaflets == walks.map.leaflets(candidate.side)
    and 0 < candidate.leaflets <= campaign.bag
    and candidate.metres == walks.map.blocks[candidate.side.block].metres
    and candidate.metres <= candidate.leaflets * campaign.worth
    and candidate.corners.0 == walks.corner(curb_of(candidate.side, :first))
    and candidate.corners.1 == walks.corner(curb_of(candidate.side, :last))
}

spec fn is_true_reason(
  walks: Sidewalks,
  campaign: Campaign,
  chosen: [Side],
  entry: LeftOut,
) -> Bool {
  side = entry.side
  block = walks.map.blocks.get(side.block) else return false
  fits_a_bag = walks.map.leaflets(side) <= campaign.bag
  is_sparse = block.metres > walks.map.leaflets(side) * campaign.worth
  match entry.obstacle {
    :unreachable => not can_be_reached(walks, side)
    :more_than_a_bag => not fits_a_bag
    :too_sparse => fits_a_bag and is_sparse
    :too_far => fits_a_bag and not is_sparse and not adjoins(walks, chosen, side)
  }
}

spec fn can_be_reached(walks: Sidewalks, side: Side) -> Bool {
  walks.has_walk(walks.start_corner(), walks.corner(curb_of(side, :first)))
    or walks.has_walk(walks.start_corner(), walks.corner(curb_of(side, :last)))
}

spec fn adjoins(walks: Sidewalks, chosen: [Side], side: Side) -> Bool {
  is_next_to(walks, walks.start_corner(), side) or any other in chosen {
    is_next_to(walks, walks.corner(curb_of(other, :first)), side)
      or is_next_to(walks, walks.corner(curb_of(other, :last)), side)
  }
}

spec fn is_next_to(walks: Sidewalks, corner: Size, side: Side) -> Bool {
  walks.is_just_across(corner, walks.corner(curb_of(side, :first)))
    or walks.is_just_across(corner, walks.corner(curb_of(side, :last)))
}

spec fn cluster_at(walks: Sidewalks, side: Side, end: End) -> Int {
  walks.cluster(walks.corner(curb_of(side, end)))
}

// Whether the start, or an end of a chosen side, is in a cluster.
spec fn touches(walks: Sidewalks, chosen: [Side], cluster: Int) -> Bool {
  cluster == walks.cluster(walks.start_corner()) or any side in chosen {
    cluster == cluster_at(walks, side, :first) or cluster == cluster_at(walks, side, :last)
  }
}

spec fn has_no_repeats(sides: [Side]) -> Bool {
  every i in 0..sides.size {
    every j in 0..i { sides[i] != sides[j] }
  }
}

spec fn times_among(candidates: [Candidate], side: Side) -> Int {
  candidates.count(candidate => candidate.side == side)
}

// Keeps adding the best bargain that there are leaflets for, until no side is worth its walk.
fn grow_area(walks: Sidewalks, campaign: Campaign, candidates: [Candidate]) -> Area {
  proved require every candidate in candidates { is_valid(walks, campaign, candidate) }
  claim result.is_sound(walks, campaign)
  claim every candidate in candidates { result.accounts_for(candidate) }
  claim every side: Side { result.mentions(side) <= times_among(candidates, side) }
  claim every candidate in result.candidates { not adjoins(walks, result.chosen, candidate.side) }

  var area = Area(walks, campaign, candidates), tried: Tried = Map()
  loop {
    invariant area.is_sound(walks, campaign)

    match area.best_bargain(candidate => not area.has_tried(walks, campaign, tried, candidate)) {
      some(best) if area.gain(walks, campaign, best) >= 0 => area.add(walks, best)
      some(best) => {
        if area.after_trial(walks, campaign, best, edit tried) is some(larger) { area = larger }
      }
      none => area = area.with_an_estate(walks, campaign) else return area
    }
  }
}

type Area {
  chosen: List<Side>,
  leaflets_left: Int,
  candidates: List<Candidate>,  // Those that aren't chosen, and that there are leaflets left for.
  gaps: List<Int>,              // The walk from each corner to the nearest one that's covered.
  touched: Set<Size>,           // The clusters that have a corner that's covered.
}

spec fn Area.is_sound(self, walks: Sidewalks, campaign: Campaign) -> Bool {
  has_no_repeats(@chosen)
    and (every side in @chosen {
      side.block < walks.map.blocks.size
        and 0 < walks.map.leaflets(side) <= campaign.bag
        and walks.map.blocks[side.block].metres <= walks.map.leaflets(side) * campaign.worth
    })
    and @leaflets_left >= 0
    and @leaflets_left == campaign.leaflets - @chosen.sum(side => walks.map.leaflets(side))
    and (every cluster: Size { @touched.has(cluster) == touches(walks, @chosen, cluster) })
    and every candidate in @candidates {
      is_valid(walks, campaign, candidate)
        and candidate.leaflets <= @leaflets_left
        and not @chosen.has(candidate.side)
    }
}

spec fn Area.accounts_for(self, candidate: Candidate) -> Bool {
  @chosen.has(candidate.side) or @candidates.has(candidate) or candidate.leaflets > @leaflets_left
}

spec fn Area.mentions(self, side: Side) -> Int {
  @chosen.count_of(side) + times_among(@candidates, side)
}

spec fn Area.grew_from(self, earlier: Area) -> Bool {
  (every side: Side { @mentions(side) <= earlier.mentions(side) }) and every candidate: Candidate {
    if earlier.accounts_for(candidate) { @accounts_for(candidate) }
  }
}

fn Area.new(walks: Sidewalks, campaign: Campaign, candidates: [Candidate]) -> Area {
  proved require every candidate in candidates { is_valid(walks, campaign, candidate) }
  claim result.is_sound(walks, campaign)
  claim every candidate in candidates { result.accounts_for(candidate) }
  claim every side: Side { result.mentions(side) <= times_among(candidates, side) }

  var area = Area {
    chosen: [],
    leaflets_left: campaign.leaflets,
    candidates: candidates.filter(candidate => candidate.leaflets <= campaign.leaflets),
    gaps: List.filled(walks.corner_count, Int.max_value()),
    touched: Set(),
  }

  area.cover(walks, [walks.start_corner()])
  area
}

fn Area.add(edit self, walks: Sidewalks, candidate: Candidate) {
  proved require @candidates.has(candidate)
  claim every campaign: Campaign {
    if (old self).is_sound(walks, campaign) { @is_sound(walks, campaign) }
  }

  claim @grew_from(old self)

  @chosen.push(candidate.side)
  @leaflets_left -= candidate.leaflets
  @candidates.retain(other => other.side != candidate.side and other.leaflets <= @leaflets_left)
  @cover(walks, [candidate.corners.0, candidate.corners.1])
}

fn Area.cover(edit self, walks: Sidewalks, corners: [Size]) {
  claim every cluster: Size {
    @touched.has(cluster)
      == ((old @touched).has(cluster) or any corner in corners { walks.cluster(corner) == cluster })
  }

  for corner in corners { @touched.add(walks.cluster(corner)) }

  walks.explore(corners, (corner, metres) => {
    if metres >= @gaps[corner] { return false }
    @gaps[corner] = metres
    true
  })
}

// The sides that have been in a trial, each with the gain that it then offered the area by itself.
type Tried = Map<Side, Int>

// A side that makes a loss isn't tried again until the area has come nearer to it.
fn Area.has_tried(
  self,
  walks: Sidewalks,
  campaign: Campaign,
  tried: Tried,
  candidate: Candidate,
) -> Bool {
  tried.get(candidate.side) is some(gain) and gain < 0 and gain == @gain(walks, campaign, candidate)
}

// An area with some more sides, and what they gain together.
type Trial { area: Area, gain: Int }

fn Trial.gain_with(self, walks: Sidewalks, campaign: Campaign, candidate: Candidate) -> Int {
  @gain + @area.gain(walks, campaign, candidate)
}

// The first side of a distant estate isn't worth its walk, but leads to others that make up for it.
// So this adds the best bargains that it leads to, until they're worth their walk together. Each
// side that makes a loss is a fork, to go back to if nothing makes up for it.
fn Area.after_trial(
  self,
  walks: Sidewalks,
  campaign: Campaign,
  first: Candidate,
  edit tried: Tried,
) -> Area? {
  proved require @is_sound(walks, campaign), @candidates.has(first)
  claim if result is some(larger) { larger.is_sound(walks, campaign) and larger.grew_from(self) }

  var trial = Trial { area: self, gain: 0 }, forks = List<Trial>(), next: Candidate? = first
  loop {
    invariant trial.area.is_sound(walks, campaign) and trial.area.grew_from(self)
    invariant every fork in forks {
      fork.area.is_sound(walks, campaign) and fork.area.grew_from(self)
    }

    invariant if next is some(candidate) { trial.area.candidates.has(candidate) }

    if next is some(candidate) {
      tried[candidate.side] = @gain(walks, campaign, candidate)
      gain = trial.gain_with(walks, campaign, candidate)
      if gain < trial.gain { forks.push(trial) }
      trial.area.add(walks, candidate)
      trial.gain = gain
      if gain >= 0 { return trial.area }
    } else {
      trial = forks.pop() else panic("a trial that hasn't paid has made a loss")
      if forks.is_empty() { return none }
    }

    // A side that it's better to go straight to from a fork would only pay for a needless walk.
    next = trial.area.best_bargain(other => {
      gain = trial.gain_with(walks, campaign, other)
      (gain >= trial.gain or forks.size < max_forks)
        and forks.all(fork => fork.gain_with(walks, campaign, other) <= gain)
        and not @has_tried(walks, campaign, tried, other)
    })
  }
}

// An estate is a group of sides that adjoin one another. A trial may have come into one at its far
// end, so before it's passed over, it's tried from its nearest side.
fn Area.with_an_estate(self, walks: Sidewalks, campaign: Campaign) -> Area? {
  proved require @is_sound(walks, campaign)
  claim if result is some(larger) { larger.is_sound(walks, campaign) and larger.grew_from(self) }

  for _, estate in estates(walks, @candidates) {
    nearest = estate.min_by(candidate => @out_and_back(candidate)) else panic("it has a side")
    if estate.sum(candidate => candidate.surplus(campaign)) < @out_and_back(nearest) { continue }

    // There may not be leaflets for all of it.
    var trial = Trial { area: self, gain: 0 }, next: Candidate? = nearest
    while next is some(candidate) {
      invariant trial.area.is_sound(walks, campaign) and trial.area.grew_from(self)
      invariant if next is some(other) { trial.area.candidates.has(other) }

      trial.gain = trial.gain_with(walks, campaign, candidate)
      trial.area.add(walks, candidate)
      if trial.gain >= 0 { return trial.area }
      next = trial.area.best_bargain(other => trial.area.is_adjoining(walks, other))
    }
  }

  none
}

fn estates(walks: Sidewalks, candidates: [Candidate]) -> Map<Size, List<Candidate>> {
  claim every _, estate in result {
    every candidate in estate { candidates.has(candidate) }
  }

  var links = graph.UnionFind()
  for candidate in candidates {
    _ = links.union(walks.cluster(candidate.corners.0), walks.cluster(candidate.corners.1))
  }

  estate_by_cluster = links.labels(walks.corner_count)
  candidates.group_by(candidate => estate_by_cluster[walks.cluster(candidate.corners.0)])
}

fn Area.best_bargain(self, is_allowed: fn(Candidate) -> Bool) -> Candidate? {
  claim if result is some(best) { @candidates.has(best) }
  claim if result is none {
    every candidate in @candidates { not is_allowed(candidate) }
  }

  // A price is much quicker to work out than `is_allowed`, so it's compared first.
  var best: Candidate? = none, lowest = 0.0
  for candidate in @candidates {
    price = @price(candidate)
    if (best is none or price < lowest) and is_allowed(candidate) {
      best = candidate
      lowest = price
    }
  }

  best
}

// The metres that a side's leaflets are worth, less its walk. For a side that adjoins the area only
// its own length counts, even if the helper has to walk back, so its gain is never negative.
fn Area.gain(self, walks: Sidewalks, campaign: Campaign, candidate: Candidate) -> Int {
  walk = if @is_adjoining(walks, candidate) { 0 } else { @out_and_back(candidate) }
  candidate.surplus(campaign) - walk
}

fn Candidate.surplus(self, campaign: Campaign) -> Int { @leaflets * campaign.worth - @metres }

fn Area.is_adjoining(self, walks: Sidewalks, candidate: Candidate) -> Bool {
  @touched.has(walks.cluster(candidate.corners.0))
    or @touched.has(walks.cluster(candidate.corners.1))
}

// The walk out to one end of a side, and back from the other. It's least if that closes a loop.
fn Area.out_and_back(self, candidate: Candidate) -> Int {
  @gaps[candidate.corners.0] + @gaps[candidate.corners.1]
}

fn Area.price(self, candidate: Candidate) -> F64 {
  remoteness = F64(half_value_metres + candidate.metres_from_start)
  F64(@out_and_back(candidate) + candidate.metres) * remoteness / F64(candidate.leaflets)
}
