import ./map_file
import ./towns

type TownSize = Int where 2 <= it <= 4
type Leaflets = Int where 1 <= it <= 400
type Helpers = Int where 1 <= it <= 5
type Bag = Int where 1 <= it <= 120

fn campaign_of(leaflets: Int, helpers: Int, bag: Int) -> Campaign {
  Campaign { leaflets, helpers, bag, worth: 100 }
}

// make_plan checks the rules itself, so this mostly shows that it always finds such a plan.
test "every town gets a plan, and no helper sets out for nothing" (
  seed: Int,
  size: TownSize,
  leaflets: Leaflets,
  helpers: Helpers,
  bag: Bag,
) {
  walks = Sidewalks(map_file.parse(towns.random_town(seed, size)))
  plan = make_plan(walks, campaign_of(leaflets, helpers, bag))
  expect plan.routes.all(route => not route.legs.is_empty())
  expect plan.legs().all(leg => not leg.delivered().is_empty())
}

test "everyone helps, and all the leaflets go out" {
  plan = make_plan(towns.even_town(4), campaign_of(400, 4, 50))
  expect plan.routes.size == 4
  expect plan.selection.chosen.size == 40
}

test "spare helpers stay at home" {
  expect make_plan(towns.even_town(2), campaign_of(20, 1_000_000_000, 50)).routes.size == 2
}

test "a box near the work saves going back to the start" {
  plan = make_plan(towns.even_town(4, "refill Shop 2.2 north-east"), campaign_of(480, 1, 60))
  expect plan.legs().count(leg => leg.from == 1) >= 3
}
