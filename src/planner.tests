import random
import ./campaign { Member }
import ./map_file
import ./refills
import ./rounds { Visit, Workload }
import ./towns { Block, straight_roads }

type TownSize = Int where 2 <= it <= 4
type Leaflets = Int where 1 <= it <= 400
type Helpers = Int where 1 <= it <= 5
type Bag = Int where 1 <= it <= 120

fn campaign_of(leaflets: Int, helpers: Int, bag: Int) -> Campaign {
  Campaign { leaflets, helpers, bag, worth: 100 }
}

// make_plan checks the rules itself, so this mostly shows that it always finds such a plan.
test "every town gets a plan, and no helper sets out for nothing" (
  seed: Int,
  size: TownSize,
  leaflets: Leaflets,
  helpers: Helpers,
  bag: Bag,
) {
  walks = Sidewalks(map_file.parse(towns.random_town(seed, size)))
  plan = make_plan(walks, campaign_of(leaflets, helpers, bag))
  expect plan.routes.all(route => not route.legs.is_empty())
  expect plan.legs().all(leg => not leg.delivered().is_empty())
}

test "everyone helps, and all the leaflets go out" {
  plan = make_plan(towns.even_town(4), campaign_of(400, 4, 50))
  expect plan.routes.size == 4
  expect plan.selection.chosen.size == 40
}

test "spare helpers stay at home" {
  expect make_plan(towns.even_town(2), campaign_of(20, 1_000_000_000, 50)).routes.size == 2
}

test "a box near the work saves going back to the start" {
  plan = make_plan(towns.even_town(4, "refill Shop 2.2 north-east"), campaign_of(480, 1, 60))
  expect plan.legs().count(leg => leg.from == 1) >= 3
}

test "a limit that the plan keeps within anyway changes no route" (
  seed: Int,
  size: TownSize,
  leaflets: Leaflets,
  helpers: Helpers,
) {
  walks = Sidewalks(map_file.parse(towns.random_town(seed, size)))
  campaign = campaign_of(leaflets, helpers, 50)
  routes = make_plan(walks, campaign).routes
  longest = routes.map(route => route.minutes(walks.map, campaign)).max() else 1
  expect make_plan(walks, Campaign { ..campaign, minutes: longest.round_up(5) }).routes == routes

  var team = List.filled(helpers, Member { name: "Pat", own_bag: 50 })
  named = Campaign { ..campaign, bag: 1, minutes: longest.round_up(5), team }
  expect make_plan(walks, named).routes == routes

  team[0].own_minutes = longest.round_up(5)
  expect make_plan(walks, Campaign { ..campaign, bag: 1, team }).routes == routes
}

test "a team's search is skipped only if its plan would take more than all of their time" (
  seed: Int,
  leaflets: Leaflets,
) {
  var rng = random.new(seed)
  walks = each(
    Sidewalks(map_file.parse(towns.random_town(seed, 3))),
    straight_roads([towns.hamlets(edit rng), towns.hamlets(edit rng)]),
  )
  team: List<Member> = [
    Member { name: "Ann", own_bag: 5 + rng.below(40), own_minutes: 1 + rng.below(90) },
    Member { name: "Bo", own_bag: 5 + rng.below(40) },
  ]
  campaign = Campaign { ..campaign_of(leaflets, 2, 1), team }
  needed = make_plan(walks, campaign).routes.sum(route => route.effort(walks.map))
  expect not is_sure_to_exceed(walks, campaign, needed)
}

test "the estate at the start is never said to take more effort than all that's chosen" (
  seed: Int,
  leaflets: Leaflets,
  bag: Bag,
) {
  walks = Sidewalks(map_file.parse(towns.random_town(seed, 3)))
  campaign = campaign_of(leaflets, 1, bag)
  expect least_effort_at_home(walks, campaign, bag)
    <= effort.of_delivering_all(walks.map, selection.choose(walks, campaign))
}

test "the dentist's helpers deliver at least 2,000 leaflets in a morning" {
  set_time_limit(120s)
  walks = towns.millbrook()
  plan = make_plan(walks, Campaign { ..campaign_of(3000, 4, 250), minutes: 180 })
  expect walks.map.leaflets_for(plan.selection.chosen) >= 2000
}

fn delivered_in(walks: Sidewalks, minutes: Int, worth: Int = 100) -> Int {
  plan = make_plan(walks, Campaign { ..campaign_of(1000, 1, 250), minutes, worth })
  walks.map.leaflets_for(plan.selection.chosen)
}

test "with time for only one, a near side comes before a distant one that's a little fuller" {
  expect delivered_in(straight_roads([[Block(100, 20)], [Block(400, 0), Block(100, 21)]]), 20) == 20
}

const far_estate = [Block(2000, 0)] + List.filled(40, Block(50, 20))

test "an estate is covered only if the part that there's time for is worth the walk" {
  expect delivered_in(straight_roads([far_estate]), 70) == 0
  expect delivered_in(straight_roads([far_estate]), 75) == 60
}

test "an estate that there's too little time for gives way to a smaller one that pays" {
  hamlet = [Block(300, 0)] + List.filled(8, Block(10, 1))
  expect delivered_in(straight_roads([far_estate, hamlet]), 65) == 8
}

test "a crowded side that's only worth reaching by delivering on the way doesn't go alone" {
  expect delivered_in(straight_roads([[Block(100, 10), Block(100, 30)]]), 15, worth: 10) == 10
  expect delivered_in(straight_roads([[Block(100, 10), Block(100, 30)]]), 15, worth: 14) == 30
}

// Out and back, the first block takes exactly three hours, and the second adds 4 minutes.
test "a side that would bring on a rest is covered only if there's time for the rest too" {
  walks = straight_roads([[Block(4720, 240), Block(60, 10)]])
  for (minutes, delivered) in [(180, 240), (204, 240), (205, 250)] {
    plan = make_plan(walks, Campaign { ..campaign_of(1000, 1, 250), minutes, rest: 20 })
    expect walks.map.leaflets_for(plan.selection.chosen) == delivered
    expect plan.selection.left_out.all(entry => entry.obstacle is :no_time)
  }
}

// The sides are dealt out at random, and each helper gets just the bag and the time for their own.
test "if there's a way to share out everything, a small plan leaves nothing out" (
  seed: Int,
  helpers: Helpers,
) {
  walks = Sidewalks(map_file.parse(towns.random_town(seed, 2)))
  campaign = campaign_of(1000, helpers, 50)
  work = Workload(walks, selection.choose(walks, campaign))
  var rng = random.new(seed), hands = List.filled(helpers, List<Visit>())
  for visit in work.visits { hands[rng.below(helpers)].push(visit) }

  team = hands.map(hand => {
    bag = (hand.map(visit => visit.leaflets).max() else 1) * (1 + rng.below(2))
    needed = refills.round_effort(work, bag, work.nearest_first(hand)).ceil_div(effort.per_minute)
    Member { name: "Pat", own_bag: bag, own_minutes: max(needed.round_up(5), 1) }
  })

  expect make_plan(walks, Campaign { ..campaign, team }).selection.chosen.size == work.visits.size
}

type Roads = Int where 1 <= it <= 3

test "with no time limit and leaflets to spare, no plan stops short where going on would pay" (
  seed: Int,
  count: Roads,
) {
  var rng = random.new(seed)
  roads = List.filled_by(count, _ => towns.hamlets(edit rng))
  walks = straight_roads(roads)
  bag = 10 + rng.below(50)
  team = [bag, 10].map(own => Member { name: "Pat", own_bag: own })

  // The first road only just pays at this worth, if all of its sides are eligible.
  (length, houses) = (roads[0].sum(block => block.metres), roads[0].sum(b => b.left + b.right))
  worth = each((2 * length + 20).ceil_div(max(houses, 1)), 100)
  campaign = Campaign { leaflets: 10_000, helpers: 2, bag, worth, team: each([anybody], team) }
  chosen = make_plan(walks, campaign).selection.chosen
  covered = chosen.map(side => walks.map.blocks[side.block].street)
  for number, road in roads {
    var metres = 0, leaflets = 0
    for at, block in road {
      metres += block.metres
      for side in [block.left, block.right] {
        if side <= bag and block.metres <= worth * side { leaflets += side }
      }

      if covered.has("{number}.{at}") {
        metres = 0
        leaflets = 0
      }

      expect worth * leaflets < 2 * metres + 20
    }
  }
}

// A lane, and a hamlet at its end whose sides are each too small to be worth that walk.
fn small_sided(lane: Int, sides: Int, edit rng: random.Rng) -> List<Block> {
  var road: List<Block> = [Block(lane, 0)]
  for _ in 0..sides {
    left = lane / 75 + rng.below(lane / 150)
    road.push(Block(50 + rng.below(50), left))
  }

  towns.partly_reversed(road)
}

test "giving the helpers longer never turns a plan into no plan" (seed: Int) {
  set_time_limit(120s)
  var rng = random.new(seed)
  near = small_sided(300 + rng.below(500), 2, edit rng)
  far = small_sided(1500 + rng.below(1000), 2 + rng.below(2), edit rng)
  walks = each(
    straight_roads([near + far]),
    straight_roads([near, far]),
    straight_roads([towns.hamlets(edit rng), towns.hamlets(edit rng)]),
  )
  var team = List.filled_by(1 + rng.below(3), _ => Member {
    name: "Pat",
    own_bag: [20, 40, 250][rng.below(3)],
    own_minutes: 5,
  })

  // Each step gives more to everyone without a name, and to one member of the team.
  alike = campaign_of(300, 1 + rng.below(2), [40, 250][rng.below(2)])
  var limits = List<Int?>(), had_plans = [false, false]
  for minutes in 10..=130 by 5 { limits.push(minutes) }
  for minutes in limits + [none] {
    team[rng.below(team.size)].own_minutes = minutes
    for at, campaign in [
      Campaign { ..alike, minutes },
      Campaign { ..campaign_of(300, team.size, 250), rest: 20, team },
    ] {
      has_plan = not make_plan(walks, campaign).routes.is_empty()
      expect has_plan or not had_plans[at]
      had_plans[at] = has_plan
    }
  }
}

test "a near hamlet isn't lost with a distant estate, however much else is covered" (seed: Int) {
  set_time_limit(120s)
  var rng = random.new(seed)
  near = small_sided(300 + rng.below(500), 2, edit rng)
  far = small_sided(1500 + rng.below(1000), 2 + rng.below(2), edit rng)
  home: List<Block> = [Block(50, 100)]
  (without_far, with_far) = (straight_roads([near, home]), straight_roads([near + far, home]))
  for minutes in 60..=140 by 5 {
    expect delivered_in(with_far, minutes) >= delivered_in(without_far, minutes)
  }
}

test "a few houses nearby never keep a helper from a large estate that there's time for" (
  seed: Int,
) {
  set_time_limit(120s)
  var rng = random.new(seed)
  few = [Block(400 + rng.below(100), 0), Block(100, 12 + rng.below(3))]
  sides = 2 + rng.below(5)
  estate = [Block(2500 + rng.below(500), 0)] + List.filled(sides, Block(50, 90 / sides))
  for minutes in 80..=130 by 5 {
    if delivered_in(straight_roads([[], estate]), minutes) > 0 {
      expect delivered_in(straight_roads([few, estate]), minutes) >= 50
    }
  }
}
