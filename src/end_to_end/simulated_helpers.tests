// Simulated helpers follow the printed sheets around random towns.

import random
import server/scenarios { run_command }
import ../audit
import ../campaign { Rest }
import ../main { pages_of, with_tool, write_team }
import ../towns { worths }
import ../walker { Walker }

type TownSize = Int where 2 <= it <= 4
type Helpers = Int where 1 <= it <= 4
type Bag = Int where 15 <= it <= 120
type Leaflets = Int where 1 <= it <= 400

type WorthIndex = Int where 0 <= it < worths.size

fn nothing_covered(helpers: [audit.Helper]) -> Text {
  causes = if helpers.all(helper => helper.minutes is none) {
    "--leaflets, --bag and --worth"
  } else {
    "--leaflets, --bag, --worth and time limits"
  }

  "leaflets: no street side can be covered with these {causes}\n"
}

fn follow_the_sheets(town: Str, leaflets: Int, helpers: Int, bag: Int, worth: Int) {
  options = audit.Options { leaflets, helpers: List.filled(helpers, audit.Helper { bag }), worth }
  follow_the_plan(town, options, "--helpers {helpers} --bag {bag}")
}

// `flags` has to ask for the helpers that `options` has.
fn follow_the_plan(town: Str, options: audit.Options, flags: Str) {
  audit.Options { leaflets, helpers, worth } = options
  run = run_command("- --leaflets {leaflets} --worth {worth} {flags}", input: town)
  var walker = Walker(town), times = helpers.map(_ => 0s)
  if run.stderr.strip_suffix(nothing_covered(helpers)) is some(reasons) {
    expect run.exit_code == 1 and run.stdout == ""
    audit.expect_tables(reasons, walker.town, options, [], times)
    return
  }

  expect run.exit_code == 0 and run.stderr == ""
  pages = pages_of(run.stdout)
  (summary, tables) = pages[0].cut_text("STREETS COVERED")
  totals = audit.squeezed(summary)
  expect 1 <= pages.size - 1 <= helpers.size

  var used = 0
  for index, sheet in pages[1..] {
    name = sheet.lines()[0].cut_text(": ").1
    helper = if name is none {
      index
    } else {
      helpers.find_where(other => other.name == name) else panic("a stranger has a sheet")
    }

    expect times[helper..].all(time => time == 0s)
    metres_before = walker.metres
    walker.follow(sheet, helpers[helper].bag)
    share = walker.taken.values().sum() - used
    title = helpers[helper].name.map(known => ": {known}") else ""
    expect sheet.starts_with("HELPER {index + 1} OF {pages.size - 1}{title}\n{share} leaflet")
    (heading, bags) = (sheet.lines()[1], sheet.count("\nBAG "))
    audit.expect_totals(heading, walker.metres - metres_before, share, bags, walker.rest)
    times[helper] = audit.time_for(walker.metres - metres_before, share, bags)
    expect walker.rest == helpers[helper].rest_due(times[helper])
    expect helpers[helper].may_take(times[helper])
    distance_and_time = (heading.cut_text(", ").1 else panic("{heading}")).replace(", about", "")
    label = helpers[helper].name else "{index + 1}"
    expect totals.contains(" {label} {share} {bags} {distance_and_time} ")
    used += share
  }

  for index, helper in helpers {
    name = helper.name else continue
    expect summary.contains("\nNo route for {name}.\n") == (times[index] == 0s)
  }

  expect totals.contains(
    "It uses {used} of {leaflets.with_noun("leaflet")}, on {walker.delivered.size} street side"
  )
  expect totals.count(" at Place") == walker.taken.size
  for place, count in walker.taken { expect totals.contains(" {count} at {place} ") }
  audit.expect_tables(
    "STREETS COVERED{tables else ""}",
    walker.town,
    options,
    walker.delivered,
    times,
  )
}

test "helpers who do just what their sheets say keep every rule" (
  seed: Int,
  size: TownSize,
  leaflets: Leaflets,
  helpers: Helpers,
  bag: Bag,
  worth: WorthIndex,
) with scenarios {
  set_time_limit(120s)
  with_tool(() => {
    follow_the_sheets(towns.random_town(seed, size), leaflets, helpers, bag, worths[worth])
    follow_the_sheets(towns.crooked_town(seed, size), leaflets, helpers, bag, worths[worth])
  })
}

test "the sheets can be followed on large towns" with scenarios {
  set_time_limit(120s)
  seed = each(0..6)
  with_tool(() => {
    follow_the_sheets(towns.random_town(seed, 7), leaflets: 900, helpers: 3, bag: 100, worth: 100)
    follow_the_sheets(towns.crooked_town(seed, 7), leaflets: 900, helpers: 3, bag: 20, worth: 9)
  })
}

fn follow_a_random_team(town: Str, seed: Int, leaflets: Int, size: Int, worth: Int) {
  var rng = random.new(seed), helpers = List<audit.Helper>()
  for number in 0..size {
    (name, bag) = ("Pat{number}", 5 + rng.below(50))
    minutes: Int? = if rng.chance(0.9) { 1 + rng.below(10 + leaflets / 5) } else { none }
    helpers.push(audit.Helper { name, bag, minutes })
  }

  write_team(helpers)
  follow_the_plan(town, audit.Options { leaflets, helpers, worth }, "--team team")
}

type Minutes = Int where 1 <= it <= 90

test "helpers who do just what their sheets say keep to their own hours and bags" (
  seed: Int,
  size: TownSize,
  leaflets: Leaflets,
  helpers: Helpers,
  minutes: Minutes,
  worth: WorthIndex,
) with scenarios {
  set_time_limit(120s)
  alike = List.filled(helpers, audit.Helper { bag: 250, minutes })
  options = audit.Options { leaflets, helpers: alike, worth: worths[worth] }
  with_tool(() => {
    for town in [towns.random_town(seed, size), towns.crooked_town(seed, size)] {
      follow_the_plan(town, options, "--helpers {helpers} --minutes {minutes}")
      follow_a_random_team(town, seed, leaflets, helpers, worths[worth])
    }
  })
}

test "a team's sheets can be followed on large towns" with scenarios {
  set_time_limit(120s)
  seed = each(0..6)
  with_tool(() => {
    follow_a_random_team(towns.random_town(seed, 7), seed, leaflets: 900, size: 5, worth: 100)
    follow_a_random_team(towns.crooked_town(seed, 7), seed, leaflets: 900, size: 3, worth: 12)
  })
}

type SmallTownSize = Int where 2 <= it <= 3

// The blocks are long, so that routes and limits fall on both sides of three hours.
test "helpers who do just what their sheets say rest when it's due, within their hours" (
  seed: Int,
  size: SmallTownSize,
  count: Helpers,
  rest: Rest,
) with scenarios {
  set_time_limit(120s)
  var rng = random.new(seed), team = List<audit.Helper>()
  for number in 0..count {
    (name, bag, minutes) = ("Pat{number}", 15 + rng.below(100), 160 + rng.below(60 + 2 * rest))
    team.push(audit.Helper { name, bag, minutes, rest })
  }

  limit = 170 + rng.below(30 + 2 * rest)
  crews: List<(List<audit.Helper>, Text)> = [
    (List.filled(count, audit.Helper { bag: 50, rest }), "--helpers {count} --bag 50"),
    ([audit.Helper { bag: 250, minutes: limit, rest }], "--minutes {limit}"),
    (team, "--team team"),
  ]

  plain = if rng.chance(0.5) {
    towns.random_town(seed, size)
  } else {
    towns.crooked_town(seed, size)
  }

  town = towns.lengthened(plain, 5 + rng.below(20))
  with_tool(() => {
    write_team(team)
    for (helpers, flags) in crews {
      options = audit.Options { leaflets: 400, helpers, worth: 1000 }
      follow_the_plan(town, options, "{flags} --rest {rest}")
    }
  })
}
