fn most_minutes(minutes: Amount, rest: Rest) -> Int? {
  Limits { bag: 1, minutes, rest }.most_effort().map(most => most / effort.per_minute)
}

test "a limit of three hours or less needs no room for a rest" {
  expect most_minutes(60, 20) == 60
  expect most_minutes(each(180, 184), 1) == 180
}

test "a helper who hasn't time for more and a rest works for three hours" {
  expect most_minutes(each(185, 200, 204), 20) == 180
  expect most_minutes(300, 120) == 180
}

test "a rest comes out of the limit, and isn't rounded by itself" {
  expect most_minutes(205, 20) == 185
  expect most_minutes(each(190, 194), 7) == 183
}

test "a rest puts no limit on a helper who has none" {
  expect Limits { bag: 1, rest: 120 }.most_effort() is none
}

test "a helper's own minutes override the campaign's, upward or downward" {
  team: List<Member> = [
    Member { name: "Ann", limits: Limits { bag: 1, minutes: 30 } },
    Member { name: "Bo", limits: Limits { bag: 1, minutes: 90 } },
    Member { name: "Cy", limits: Limits { bag: 1 } },
  ]
  campaign = Campaign { leaflets: 1, helpers: 3, bag: 1, worth: 1, minutes: 60, team }
  expect [0, 1, 2].map(helper => campaign.limits_of(helper).minutes) == [30, 90, 60]
}
