// Picks the street sides to cover, by growing an area outward from the start.

part openings

import ./campaign { Campaign }
import ./effort
import ./estates
import ./reasons { available_sides }
import ./sidewalks { Curb, Sidewalks, curb_of }
import ./streets { Arm, Count, End, Side }
import ./terms { adjoins, is_available, is_complete, is_sound, is_suitable, left_over }

// A mailbox this far from the start is worth half as much as one next door.
pub const half_value_metres = 500

// Limits the time and memory of a trial that makes one loss after another.
const max_forks = 50

// Going out along one side of a quiet road and back along the other takes two crossings.
const crossing_over_metres = 2 * sidewalks.quiet_crossing_metres

data Candidate {
  side: Side,
  leaflets: Count,
  metres: Int,
  corners: (Size, Size),
  metres_from_start: Int,
}

// Adds sides that aren't `barred` to those that are `covered` already, best first.
pub fn choose(
  walks: Sidewalks,
  campaign: Campaign,
  covered: [Side] = [],
  barred: Set<Side> = Set(),
) -> List<Side> {
  proved require is_sound(walks, campaign, covered)
  claim is_sound(walks, campaign, result)
  claim is_complete(walks, campaign, result, barred)
  claim every side in result { covered.has(side) or not barred.has(side) }

  allowed = candidates_beside(walks, campaign, covered).filter(other => not barred.has(other.side))
  spec before = allowed
  area = grow_area(walks, campaign, Area(walks, campaign, covered, allowed))
  prove every side: Side {
    if is_available(walks, campaign, area.chosen, side) and not barred.has(side) {
      any candidate in area.candidates { candidate.side == side }
    }
  } by {
    prove every candidate in before { area.accounts_for(candidate) }
  }

  area.chosen
}

// The sides that aren't barred, and that are each worth their walk from those that are chosen.
pub fn worth_adding_alone(
  walks: Sidewalks,
  campaign: Campaign,
  chosen: [Side],
  barred: Set<Side>,
) -> List<Side> {
  proved require is_sound(walks, campaign, chosen)
  claim if result.is_empty() { is_complete(walks, campaign, chosen, barred) }

  area = Area(walks, campaign, chosen, candidates_beside(walks, campaign, chosen))
  area.candidates
    .filter(other => not barred.has(other.side) and area.gain(walks, campaign, other) >= 0)
    .map(other => other.side)
}

fn candidates_beside(walks: Sidewalks, campaign: Campaign, chosen: [Side]) -> List<Candidate> {
  claim are_candidates(walks, campaign, chosen, result)
  claim every side: Side {
    if is_available(walks, campaign, chosen, side) {
      any candidate in result { candidate.side == side }
    }
  }

  from_start = walks.metres_from(walks.start_corner())
  available_sides(walks, campaign, chosen).map(side => {
    corners = walks.ends(side)
    (some(to_first), some(to_last)) = (from_start[corners.0], from_start[corners.1])
      else panic("a side leads from either of its ends to the other")
    Candidate {
      side,
      leaflets: walks.map.leaflets(side),
      metres: walks.map.blocks[side.block].metres,
      corners,
      metres_from_start: (to_first + to_last) / 2,
    }
  })
}

spec fn are_candidates(
  walks: Sidewalks,
  campaign: Campaign,
  chosen: [Side],
  candidates: [Candidate],
) -> Bool {
  every candidate in candidates {
    is_valid(walks, campaign, candidate)
      and candidate.leaflets <= left_over(walks, campaign, chosen)
      and not chosen.has(candidate.side)
  }
}

spec fn is_valid(walks: Sidewalks, campaign: Campaign, candidate: Candidate) -> Bool {
  is_suitable(walks, campaign, candidate.side)
    and candidate.leaflets == walks.map.takers(candidate.side)
    and candidate.metres == walks.map.blocks[candidate.side.block].metres
    and candidate.corners.0 == walks.corner(curb_of(candidate.side, :first))
    and candidate.corners.1 == walks.corner(curb_of(candidate.side, :last))
}

spec fn cluster_at(walks: Sidewalks, side: Side, end: End) -> Int {
  walks.cluster(walks.corner(curb_of(side, end)))
}

// Whether the start, or an end of a chosen side, is in a cluster.
spec fn touches(walks: Sidewalks, chosen: [Side], cluster: Int) -> Bool {
  cluster == walks.cluster(walks.start_corner()) or any side in chosen {
    cluster == cluster_at(walks, side, :first) or cluster == cluster_at(walks, side, :last)
  }
}

// Keeps adding the best bargain that there are leaflets for, until no side is worth its walk.
fn grow_area(walks: Sidewalks, campaign: Campaign, take area: Area) -> Area {
  proved require area.is_sound(walks, campaign)
  claim result.is_sound(walks, campaign) and result.grew_from(old area)
  claim every candidate in result.candidates { not adjoins(walks, result.chosen, candidate.side) }

  var tried: Tried = Map()
  loop {
    invariant area.is_sound(walks, campaign) and area.grew_from(old area)

    if not area.grow(walks, campaign, edit tried) { return area }
  }
}

// Adds one side that's worth its walk, or several that only are together. Returns false if it finds
// none.
fn Area.grow(edit self, walks: Sidewalks, campaign: Campaign, edit tried: Tried) -> Bool {
  proved require @is_sound(walks, campaign)
  claim @is_sound(walks, campaign) and @grew_from(old self)
  claim if not result {
    every candidate in @candidates { not adjoins(walks, @chosen, candidate.side) }
  }

  while @best_bargain(other => not @has_tried(walks, campaign, tried, other)) is some(best) {
    if @gain(walks, campaign, best) >= 0 {
      @add(walks, best)
      return true
    }

    if @after_trial(walks, campaign, best, edit tried) is some(larger) {
      self = larger
      return true
    }
  }

  if @with_an_estate(walks, campaign) is some(larger) {
    self = larger
    return true
  }

  // Each stretch would send every side beyond it through its trial again, so they're taken in a
  // row.
  var has_grown = false
  while @paying_stretches(walks, campaign).first() is some(blocks) {
    invariant @is_sound(walks, campaign) and @grew_from(old self)
    invariant has_grown
      or every candidate in @candidates { not adjoins(walks, @chosen, candidate.side) }

    @add_blocks(walks, blocks)
    has_grown = true
  }

  has_grown
}

type Area {
  chosen: List<Side>,
  leaflets_left: Int,
  candidates: List<Candidate>,  // Those that aren't chosen, and that there are leaflets left for.
  gaps: List<Int>,              // The walk from each corner to the nearest one that's covered.
  touched: Set<Size>,           // The clusters that have a corner that's covered.
}

spec fn Area.is_sound(self, walks: Sidewalks, campaign: Campaign) -> Bool {
  is_sound(walks, campaign, @chosen)
    and @leaflets_left == left_over(walks, campaign, @chosen)
    and (every cluster: Size { @touched.has(cluster) == touches(walks, @chosen, cluster) })
    and are_candidates(walks, campaign, @chosen, @candidates)
}

spec fn Area.accounts_for(self, candidate: Candidate) -> Bool {
  @chosen.has(candidate.side) or @candidates.has(candidate) or candidate.leaflets > @leaflets_left
}

spec fn Area.mentions(self, side: Side) -> Bool {
  @chosen.has(side) or any candidate in @candidates { candidate.side == side }
}

spec fn Area.grew_from(self, earlier: Area) -> Bool {
  @leaflets_left <= earlier.leaflets_left
    and (every side in earlier.chosen { @chosen.has(side) })
    and (every side: Side {
      if @mentions(side) { earlier.mentions(side) }
    })
    and every candidate: Candidate {
      if earlier.accounts_for(candidate) { @accounts_for(candidate) }
    }
}

fn Area.new(
  walks: Sidewalks,
  campaign: Campaign,
  chosen: [Side],
  take candidates: List<Candidate>,
) -> Area {
  proved require is_sound(walks, campaign, chosen),
    are_candidates(walks, campaign, chosen, candidates)
  claim result.is_sound(walks, campaign)
  claim result.chosen == chosen and result.candidates == old candidates

  var area = Area {
    chosen: copy chosen,
    leaflets_left: campaign.leaflets - walks.map.leaflets_for(chosen),
    candidates,
    gaps: List.filled(walks.corner_count, Int.max_value()),
    touched: Set(),
  }

  var corners: List<Size> = [walks.start_corner()]
  for at, side in chosen {
    invariant every cluster: Size {
      (any corner in corners { walks.cluster(corner) == cluster })
        == touches(walks, chosen[..at], cluster)
    }

    (first, last) = walks.ends(side)
    corners.append([first, last])
  }

  area.cover(walks, corners)
  area
}

fn Area.add(edit self, walks: Sidewalks, candidate: Candidate) {
  proved require @candidates.has(candidate)
  claim every campaign: Campaign {
    if (old self).is_sound(walks, campaign) { @is_sound(walks, campaign) }
  }

  claim @grew_from(old self)

  @chosen.push(candidate.side)
  @leaflets_left -= candidate.leaflets
  @candidates.retain(other => other.side != candidate.side and other.leaflets <= @leaflets_left)
  @cover(walks, [candidate.corners.0, candidate.corners.1])
}

fn Area.cover(edit self, walks: Sidewalks, corners: [Size]) {
  claim every cluster: Size {
    @touched.has(cluster)
      == ((old @touched).has(cluster) or any corner in corners { walks.cluster(corner) == cluster })
  }

  for corner in corners { @touched.add(walks.cluster(corner)) }

  walks.explore(corners, (corner, metres) => {
    if metres >= @gaps[corner] { return false }
    @gaps[corner] = metres
    true
  })
}

// The sides that have been in a trial, each with the gain that it then offered the area by itself.
type Tried = Map<Side, Int>

// A side that makes a loss isn't tried again until the area has come nearer to it.
fn Area.has_tried(
  self,
  walks: Sidewalks,
  campaign: Campaign,
  tried: Tried,
  candidate: Candidate,
) -> Bool {
  tried.get(candidate.side) is some(gain) and gain < 0 and gain == @gain(walks, campaign, candidate)
}

// An area with some more sides, and what they gain together.
type Trial { area: Area, gain: Int }

fn Trial.gain_with(self, walks: Sidewalks, campaign: Campaign, candidate: Candidate) -> Int {
  @gain + @area.gain(walks, campaign, candidate)
}

// The first side of a distant estate isn't worth its walk, but leads to others that make up for it.
// So this adds the best bargains that it leads to, until they're worth their walk together. Each
// side that makes a loss is a fork, to go back to if nothing makes up for it.
fn Area.after_trial(
  self,
  walks: Sidewalks,
  campaign: Campaign,
  first: Candidate,
  edit tried: Tried,
) -> Area? {
  proved require @is_sound(walks, campaign), @candidates.has(first)
  claim if result is some(larger) { larger.is_sound(walks, campaign) and larger.grew_from(self) }

  var trial = Trial { area: self, gain: 0 }, forks = List<Trial>(), next: Candidate? = first
  loop {
    invariant trial.area.is_sound(walks, campaign) and trial.area.grew_from(self)
    invariant every fork in forks {
      fork.area.is_sound(walks, campaign) and fork.area.grew_from(self)
    }

    invariant if next is some(candidate) { trial.area.candidates.has(candidate) }

    if next is some(candidate) {
      tried[candidate.side] = @gain(walks, campaign, candidate)
      gain = trial.gain_with(walks, campaign, candidate)
      if gain < trial.gain { forks.push(trial) }
      trial.area.add(walks, candidate)
      trial.gain = gain
      if gain >= 0 { return trial.area }
    } else {
      trial = forks.pop() else panic("a trial that hasn't paid has made a loss")
      if forks.is_empty() { return none }
    }

    // A side that it's better to go straight to from a fork would only pay for a needless walk.
    next = trial.area.best_bargain(other => {
      gain = trial.gain_with(walks, campaign, other)
      (gain >= trial.gain or forks.size < max_forks)
        and forks.all(fork => fork.gain_with(walks, campaign, other) <= gain)
        and not @has_tried(walks, campaign, tried, other)
    })
  }
}

// An estate is a group of sides that adjoin one another. A trial may have come into one at its far
// end, so before it's passed over, it's tried from its nearest side.
fn Area.with_an_estate(self, walks: Sidewalks, campaign: Campaign) -> Area? {
  proved require @is_sound(walks, campaign)
  claim if result is some(larger) { larger.is_sound(walks, campaign) and larger.grew_from(self) }

  for estate in estates.group(walks, @candidates, candidate => candidate.side) {
    nearest = estate.min_by(candidate => @out_and_back(candidate)) else panic("it has a side")
    if estate.sum(candidate => candidate.surplus(campaign)) < @out_and_back(nearest) { continue }

    // There may not be leaflets for all of it.
    var trial = Trial { area: self, gain: 0 }, next: Candidate? = nearest
    while next is some(candidate) {
      invariant trial.area.is_sound(walks, campaign) and trial.area.grew_from(self)
      invariant if next is some(other) { trial.area.candidates.has(other) }

      trial.gain = trial.gain_with(walks, campaign, candidate)
      trial.area.add(walks, candidate)
      if trial.gain >= 0 { return trial.area }
      next = trial.area.best_bargain(other => trial.area.is_adjoining(walks, other))
    }
  }

  none
}

// A trial charges each hamlet along a road for its own walk back and its own crossings, though one
// walk out and back serves them all. So each road that leads out of the area is tried as a whole.
fn Area.paying_stretches(self, walks: Sidewalks, campaign: Campaign) -> List<Set<Size>> {
  by_block = @candidates.group_by(candidate => candidate.side.block)
  walks.map.junctions
    .flat_map(junction => junction.arms.filter(arm => @has_reached(walks, arm)))
    .filter_map(arm => @paying_stretch(walks, campaign, by_block, arm))
}

fn Area.add_blocks(edit self, walks: Sidewalks, blocks: Set<Size>) {
  claim every campaign: Campaign {
    if (old self).is_sound(walks, campaign) { @is_sound(walks, campaign) }
  }

  claim @grew_from(old self)

  while @best_bargain(other => blocks.has(other.side.block)) is some(candidate) {
    invariant every campaign: Campaign {
      if (old self).is_sound(walks, campaign) { @is_sound(walks, campaign) }
    }

    invariant @grew_from(old self)

    @add(walks, candidate)
  }
}

// The blocks of a quiet road, from an arm to the first junction where their sides are worth the
// walk there and back. It's none if a fork, the area or the last of the leaflets comes first.
fn Area.paying_stretch(
  self,
  walks: Sidewalks,
  campaign: Campaign,
  by_block: Map<Size, List<Candidate>>,
  first: Arm,
) -> Set<Size>? {
  var blocks = Set<Size>(), arm = first, leaflets = 0, walk = crossing_over_metres
  loop {
    block = walks.map.blocks[arm.block]
    if by_block.get(arm.block) is some(sides) { leaflets += sides.sum(side => Int(side.leaflets)) }
    if block.is_busy or leaflets > @leaflets_left { return none }
    blocks.add(arm.block)
    walk += 2 * block.metres
    if leaflets * campaign.worth >= walk { return blocks }
    arm = try walks.map.only_way_on(arm)
    if @has_reached(walks, arm) { return none }
  }
}

// Only a quiet arm is sure to have both of its curbs in one cluster.
fn Area.has_reached(self, walks: Sidewalks, arm: Arm) -> Bool {
  @touched.has(walks.cluster(walks.corner(Curb { block: arm.block, end: arm.end, hand: :left })))
}

fn Area.best_bargain(self, is_allowed: fn(Candidate) -> Bool) -> Candidate? {
  claim if result is some(best) { @candidates.has(best) }
  claim if result is none {
    every candidate in @candidates { not is_allowed(candidate) }
  }

  // A price is much quicker to work out than `is_allowed`, so it's compared first.
  var best: Candidate? = none, lowest = 0.0
  for candidate in @candidates {
    price = @price(candidate)
    if (best is none or price < lowest) and is_allowed(candidate) {
      best = candidate
      lowest = price
    }
  }

  best
}

// The metres that a side's leaflets are worth, less its walk. For a side that adjoins the area only
// its own length counts, even if the helper has to walk back, so its gain is never negative.
fn Area.gain(self, walks: Sidewalks, campaign: Campaign, candidate: Candidate) -> Int {
  walk = if @is_adjoining(walks, candidate) { 0 } else { @out_and_back(candidate) }
  candidate.surplus(campaign) - walk
}

fn Candidate.surplus(self, campaign: Campaign) -> Int { @leaflets * campaign.worth - @metres }

fn Area.is_adjoining(self, walks: Sidewalks, candidate: Candidate) -> Bool {
  @touched.has(walks.cluster(candidate.corners.0))
    or @touched.has(walks.cluster(candidate.corners.1))
}

// The walk out to one end of a side, and back from the other. It's least if that closes a loop.
fn Area.out_and_back(self, candidate: Candidate) -> Int {
  @gaps[candidate.corners.0] + @gaps[candidate.corners.1]
}

fn Area.price(self, candidate: Candidate) -> F64 {
  remoteness = F64(half_value_metres + candidate.metres_from_start)
  F64(@out_and_back(candidate) + candidate.metres) * remoteness / F64(candidate.leaflets)
}
