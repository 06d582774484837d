fn most_minutes(minutes: Amount, rest: Rest) -> Int? {
  Limits { bag: 1, minutes, rest }.most_effort().map(most => most / effort.per_minute)
}

test "a limit of three hours or less needs no room for a rest" {
  expect most_minutes(60, 20) == 60
  expect most_minutes(each(180, 184), 1) == 180
}

test "a helper who hasn't time for more and a rest works for three hours" {
  expect most_minutes(each(185, 200, 204), 20) == 180
  expect most_minutes(300, 120) == 180
}

test "a rest comes out of the limit, and isn't rounded by itself" {
  expect most_minutes(205, 20) == 185
  expect most_minutes(each(190, 194), 7) == 183
}

test "a rest puts no limit on a helper who has none" {
  expect Limits { bag: 1, rest: 120 }.most_effort() is none
}

test "a helper's own limits override the usual ones, upward or downward, and all have the rest" {
  team: List<Member> = [
    Member { name: "Ann", own_minutes: 30, own_bag: 400 },
    Member { name: "Bo", own_minutes: 90 },
    Member { name: "Cy", own_bag: 1 },
    Member { name: "Di" },
  ]
  campaign = Campaign { leaflets: 1, helpers: 4, bag: 250, worth: 1, minutes: 60, rest: 20, team }
  expect [0, 1, 2, 3].map(helper => campaign.limits_of(helper)) == [
    Limits { bag: 400, minutes: 30, rest: 20 },
    Limits { bag: 250, minutes: 90, rest: 20 },
    Limits { bag: 1, minutes: 60, rest: 20 },
    Limits { bag: 250, minutes: 60, rest: 20 },
  ]
}

test "helpers without names all have the usual limits" {
  campaign = Campaign {
    leaflets: 1,
    helpers: 1_000_000_000,
    bag: 250,
    worth: 1,
    minutes: 60,
    rest: 20,
  }

  helper = each(0, 1, 999_999_999)
  expect campaign.name_of(helper) is none
  expect campaign.limits_of(helper) == Limits { bag: 250, minutes: 60, rest: 20 }
}
