import random
import ./map_file
import ./reasons { Selection, explain }
import ./slow_terms { corners_reached, ends, estate_of, passed_over }
import ./towns { Block, straight_roads }

fn select(walks: Sidewalks, leaflets: Int, worth: Int = 100) -> Selection {
  campaign = Campaign { leaflets, helpers: 1, bag: 50, worth }
  explain(walks, campaign, choose(walks, campaign), Set())
}

fn chosen_blocks(walks: Sidewalks, leaflets: Int, worth: Int = 100) -> List<Int> {
  select(walks, leaflets, worth).chosen.map(side => Int(side.block)).sorted()
}

test "the nearest sides are chosen, until the leaflets run out" {
  walks = straight_roads([[Block(100, 10), Block(100, 10), Block(100, 10)]])
  expect chosen_blocks(walks, 9) == []
  expect chosen_blocks(walks, 20) == [0, 1]
  expect chosen_blocks(walks, 29) == [0, 1]
  expect chosen_blocks(walks, 1000) == [0, 1, 2]
}

test "a crowded side is better than a thin one that's a little nearer" {
  expect chosen_blocks(straight_roads([[Block(100, 3), Block(100, 40)]]), 40) == [1]
}

test "mailboxes that refuse advertising don't make a side worth covering, or too big" {
  all_refuse = Block { ..Block(100, 40), left_no_ads: 40 }
  fifty_take = Block { ..Block(100, 60), left_no_ads: 10 }
  walks = straight_roads([[all_refuse, fifty_take]])
  expect select(walks, 50) == Selection { chosen: [Side { block: 1, hand: :left }], left_out: [] }
}

test "a long walk is made for an estate, but not for a few houses" {
  expect chosen_blocks(straight_roads([[Block(100, 10), Block(2000, 0), Block(50, 5)]]), 1000)
    == [0]
  estate = [Block(100, 10), Block(2000, 0), Block(50, 30), Block(50, 30), Block(50, 30)]
  expect chosen_blocks(straight_roads([estate]), 1000) == [0, 2, 3, 4]
}

test "the walk to an estate is to its near end, even if its best side is at the far end" {
  estate = List.filled(14, Block(120, 5)) + [Block(50, 20)]
  expect chosen_blocks(straight_roads([[Block(2000, 0)] + estate]), 1000).size == 15
}

test "a side beyond an empty block has to be worth the walk out, along it and back" {
  walks = straight_roads([[Block(100, 0), Block(50, 10)]])
  expect chosen_blocks(walks, 1000, worth: 30) == [1]
  expect chosen_blocks(walks, 1000, worth: 29) == []
}

test "good sides make up for a short walk to them, even with a low worth" {
  walks = straight_roads([[Block(20, 0), Block(100, 15), Block(100, 15), Block(100, 15)]])
  expect chosen_blocks(walks, 1000, worth: 10) == [1, 2, 3]
}

// Both sides of the last two blocks have five mailboxes. The walk there and back is 1,000 m.
fn hamlet_chosen(leaflets: Int, worth: Int) -> Int {
  green = Block(200, 5, 5)
  walks = straight_roads([[Block(100, 0), green, Block { ..green, is_reversed: true }]])
  select(walks, leaflets, worth).chosen.size
}

test "a road is covered if it's worth the walk there and back, and 20 m for crossing over" {
  expect hamlet_chosen(20, worth: 51) == 4
  expect hamlet_chosen(20, worth: 50) == 0
  expect hamlet_chosen(19, worth: 51) == 0
}

test "if the best bargain isn't worth its walk, its leaflets go to the best adjoining side" {
  walks = straight_roads([[Block(150, 0), Block(50, 39)], [Block(300, 36, 30)]])
  expect select(walks, 39, worth: 11).chosen == [Side { block: 1, hand: :left }]
  expect select(walks, 39, worth: 10).chosen == [Side { block: 2, hand: :left }]
}

test "a choice goes on from the sides that are covered, and passes over those that are barred" {
  walks = straight_roads([[Block(100, 10), Block(100, 10), Block(100, 10), Block(100, 10)]])
  sides = walks.map.sides().filter(side => side.hand is :left)
  campaign = Campaign { leaflets: 30, helpers: 1, bag: 50, worth: 10 }
  barred = Set.of([sides[1]])
  expect choose(walks, campaign, [], barred) == [sides[0]]
  expect choose(walks, campaign, [sides[2]], barred) == [sides[2], sides[0], sides[3]]
  expect choose(walks, campaign, sides[2..]) == [sides[2], sides[3], sides[0]]
}

// An empty lane, and a street of houses at its end, with the same mailboxes on every side. The lane
// leaves a trunk road at one of its junctions, of which number 0 is the start.
data Hamlet { turning: Int = 0, lane: Int, sides: Int, mailboxes: Int }

const side_metres = 50

// `trunk` has the length of each block of the trunk road, where there are no houses. The junctions
// are drawn close together, so that even very short blocks are accepted.
fn countryside(trunk: [Int], hamlets: [Hamlet]) -> Sidewalks {
  var text = "junction t0 0 0\nstart Home t0 north-west\n"
  for at, metres in trunk {
    text.add("junction t{at + 1} {at + 1} 0\n")
    text.add("street Trunk t{at} t{at + 1} {metres} left 0 right 0\n")
  }

  for number, hamlet in hamlets {
    text.add("street Lane t{hamlet.turning} {number}.0 {hamlet.lane} left 0 right 0\n")
    for at in 0..=hamlet.sides {
      text.add("junction {number}.{at} {hamlet.turning + number} {1 + at}\n")
    }

    for at in 0..hamlet.sides {
      text.add("street {number} {number}.{at} {number}.{at + 1} {side_metres} ")
      text.add("left {hamlet.mailboxes} right 0\n")
    }
  }

  Sidewalks(map_file.parse(text))
}

// How many sides are chosen in each hamlet, when there are leaflets for them all.
fn sides_covered(trunk: [Int], hamlets: [Hamlet]) -> List<Int> {
  walks = countryside(trunk, hamlets)
  names = select(walks, 10_000).chosen.map(side => walks.map.blocks[side.block].street)
  List.filled_by(hamlets.size, number => Int(names.count(name => name == "{number}")))
}

const five_houses = Hamlet { lane: 2000, sides: 1, mailboxes: 5 }
const ninety_houses = Hamlet { lane: 2000, sides: 18, mailboxes: 5 }

test "an estate doesn't pay for the walk to five houses in another direction" {
  expect sides_covered([], [five_houses, ninety_houses]) == [0, 18]
}

test "an estate isn't passed over because of a few houses in other directions" {
  expect sides_covered([], [five_houses, five_houses, ninety_houses]) == [0, 0, 18]
}

test "hamlets that are only worth the walk together are covered, without a poor one among them" {
  close = Hamlet { turning: 1, lane: 300, sides: 6, mailboxes: 5 }
  poor = Hamlet { ..close, sides: 1 }
  expect sides_covered([2000], [close, close]) == [0, 0]
  expect sides_covered([2000], [close, poor, close, close]) == [6, 0, 6, 6]
}

// The metres that a hamlet's leaflets are worth, less its street, and its lane out and back.
fn Hamlet.surplus(self) -> Int { @sides * (100 * @mailboxes - side_metres) - 2 * @lane }

test "an empty road is walked just if the houses beyond it are worth it" (seed: Int) {
  var rng = random.new(seed)
  trunk = List.filled_by(rng.below(4), _ => Int(1 + rng.below(1500)))
  hamlets = List.filled_by(1 + rng.below(7), number => Hamlet {
    turning: rng.below(trunk.size + 1),
    lane: 1 + max(rng.below(1500), number / 2),  // A shorter one would be refused.
    sides: 1 + rng.below(8),
    mailboxes: 1 + rng.below(12),
  })

  var covered = List<Hamlet>()
  for number, sides in sides_covered(trunk, hamlets) {
    hamlet = hamlets[number]
    if sides > 0 {
      expect sides == hamlet.sides and hamlet.surplus() >= 0
      covered.push(hamlet)
    } else {
      // The walk also goes back along the first side, and may cross each other lane twice.
      walk = 2 * trunk[..hamlet.turning].sum() + side_metres + 20 * (hamlets.size - 1)
      expect hamlet.surplus() < walk
    }
  }

  farthest = covered.map(hamlet => hamlet.turning).max() else 0
  for from in 0..farthest {
    beyond = covered.filter(hamlet => hamlet.turning > from)
    expect beyond.sum(hamlet => hamlet.surplus()) >= 2 * trunk[from..farthest].sum()
  }
}

test "nearly all of the dentist's leaflets go out with a low --worth" {
  walks = towns.millbrook()
  campaign = Campaign { leaflets: 3000, helpers: 4, bag: 250, worth: each(8, 10) }
  expect choose(walks, campaign).sum(side => Int(walks.map.leaflets(side))) >= 2950
}

type TownSize = Int where 2 <= it <= 6
type Leaflets = Int where 1 <= it <= 1000
type Bag = Int where 15 <= it <= 30

test "nobody is left holding enough leaflets for an eligible side that adjoins the plan" (
  seed: Int,
  size: TownSize,
  leaflets: Leaflets,
  bag: Bag,
) {
  walks = Sidewalks(map_file.parse(towns.random_town(seed, size)))
  for worth in towns.worths {
    campaign = Campaign { leaflets, helpers: 1, bag, worth }
    chosen = choose(walks, campaign)
    adjoining = corners_reached(walks, chosen, may_walk_blocks: false)
    for side in passed_over(walks, campaign, chosen) {
      expect not ends(walks, side).any(corner => adjoining.has(corner))
    }
  }
}

test "with leaflets to spare, no estate that's worth the walk is passed over" (
  seed: Int,
  size: TownSize,
) {
  town = each(towns.random_town(seed, size), towns.crooked_town(seed, size))
  walks = Sidewalks(map_file.parse(town))
  for worth in towns.worths {
    picked = select(walks, 10_000, worth)
    covered = picked.chosen.flat_map(side => ends(walks, side)) + [walks.start_corner()]
    too_far = picked.left_out.filter(entry => entry.obstacle is :too_far).map(entry => entry.side)
    for side in too_far {
      out_and_back = ends(walks, side).sum(end => {
        metres = walks.metres_from(end)
        covered.filter_map(corner => metres[corner]).min() else panic("it can be reached")
      })

      estate = estate_of(walks, side, too_far)
      expect out_and_back + estate.sum(other => Int(walks.map.blocks[other.block].metres))
        > worth * estate.sum(other => Int(walks.map.leaflets(other)))
    }
  }
}
