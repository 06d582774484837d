import ./campaign { Member }
import ./map_file
import ./planner

// As one more bag, the near side takes 7 minutes, and the one over the road takes exactly 10.
const high_street = """
  junction a 0 0
  junction b 100 0
  street High a b 100 left 10 right 20 busy
  crossing a toward b
  start Home a north
  """

const one_helper = Campaign { leaflets: 10, helpers: 1, bag: 20, worth: 100 }

// The leaflets of the sides that nobody has time for. If `is_busy`, the first helper has a route
// along the near side.
fn too_much(campaign: Campaign, is_busy: Bool = false, map: Str = high_street) -> List<Int> {
  walks = Sidewalks(map_file.parse(map))
  routes = if is_busy { planner.make_plan(walks, one_helper).routes } else { [] }
  out_of_time(walks, campaign, routes).map(side => Int(walks.map.leaflets(side)))
}

test "a time is rounded up to five minutes, and may then equal the limit" {
  expect too_much(one_helper) == []
  expect too_much(Campaign { ..one_helper, minutes: 10 }) == []
  expect too_much(Campaign { ..one_helper, minutes: 9 }) == [10, 20]
}

test "the walk to a safe crossing takes time" {
  far_crossing = high_street.replace("a toward b", "b toward a")
  expect too_much(Campaign { ..one_helper, minutes: 10 }, map: far_crossing) == [20]
}

test "a route takes only its own helper's time" {
  campaign = Campaign { ..one_helper, minutes: 15 }
  expect too_much(campaign, is_busy: true) == [20]
  expect too_much(Campaign { ..campaign, helpers: each(2, 1_000_000_000) }, is_busy: true) == []
}

test "the same helper has to have both the time and the bag" {
  team: List<Member> = [
    Member { name: "Ann", own_bag: 19 },
    Member { name: "Bob", own_bag: 20, own_minutes: 9 },
  ]
  expect too_much(Campaign { ..one_helper, helpers: 2, team }) == [20]
}
