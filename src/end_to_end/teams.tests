// Helpers with names, and limits of their own.

import random
import server/scenarios { CommandResult, run_command }
import ../audit
import ../main { expect_plan, pages_of, with_tool, write_team }
import ../towns
import ./small_maps { two_roads }

test "a team has names, and a helper's own minutes override --minutes" with scenarios {
  expect_plan(
    two_roads,
    "--leaflets 100 --minutes 10",
    team: "# Saturday\nhelper Ann\n\nhelper \"Mr O'Neill\" minutes 30  # he's free longer\n",
    stdout: """
      LEAFLET PLAN
      It uses 82 of 100 leaflets, on 2 street sides, with 2 of 2 helpers. Of 1.0 km on
      foot, 0.5 km is spent delivering.

      Helper      Leaflets  Bags  Distance    Time
      Ann               10     1    0.2 km  10 min
      Mr O'Neill        72     1    0.8 km  30 min

      LEAFLETS TO PUT OUT
          82 at Surgery (north corner of West Road and East Road)

      STREETS COVERED
      Street     Sides  Leaflets
      East Road      1        10
      West Road      1        72
      \u{c}
      HELPER 1 OF 2: Ann
      10 leaflets, 0.2 km, about 10 min

      BAG 1 OF 1: Take 10 leaflets at Surgery (north corner of West Road and East
                  Road).
         1. [ ] DELIVER  From here, go east along East Road, north side, for 100 m to
                         its end. 10 leaflets, on your left.
         2.     walk     Turn around and go west along East Road, north side, for
                         100 m to West Road.

      DONE: You're back at Surgery (north corner of West Road and East Road).
      \u{c}
      HELPER 2 OF 2: Mr O'Neill
      72 leaflets, 0.8 km, about 30 min

      BAG 1 OF 1: Take 72 leaflets at Surgery (north corner of West Road and East
                  Road).
         1. [ ] DELIVER  From here, go west along West Road, north side, for 400 m to
                         its end. 72 leaflets, on your right.
         2.     walk     Turn around and go east along West Road, north side, for
                         400 m to East Road.

      DONE: You're back at Surgery (north corner of West Road and East Road).

      """,
  )
}

test "a side is more than a bag only if it fits nobody's" with scenarios {
  expect_plan(
    two_roads.replace("left 0", "left 73"),
    "--leaflets 200 --bag 20",
    team: "helper Cy minutes 9\nhelper Dee\nhelper Bob minutes 30 bag 72\n",
    stdout: """
      LEAFLET PLAN
      It uses 82 of 200 leaflets, on 2 street sides, with 2 of 3 helpers. Of 1.0 km on
      foot, 0.5 km is spent delivering.

      Helper  Leaflets  Bags  Distance    Time
      Dee           10     1    0.2 km  10 min
      Bob           72     1    0.8 km  30 min
      No route for Cy.

      LEAFLETS TO PUT OUT
          82 at Surgery (north corner of West Road and East Road)

      STREETS COVERED
      Street     Sides  Leaflets
      East Road      1        10
      West Road      1        72

      LEFT OUT: One side needs more than a bag. Split it with a junction, or raise
                --bag.
      Street     Sides  Leaflets
      West Road      1        73
      \u{c}
      HELPER 1 OF 2: Dee
      10 leaflets, 0.2 km, about 10 min

      BAG 1 OF 1: Take 10 leaflets at Surgery (north corner of West Road and East
                  Road).
         1. [ ] DELIVER  From here, go east along East Road, north side, for 100 m to
                         its end. 10 leaflets, on your left.
         2.     walk     Turn around and go west along East Road, north side, for
                         100 m to West Road.

      DONE: You're back at Surgery (north corner of West Road and East Road).
      \u{c}
      HELPER 2 OF 2: Bob
      72 leaflets, 0.8 km, about 30 min

      BAG 1 OF 1: Take 72 leaflets at Surgery (north corner of West Road and East
                  Road).
         1. [ ] DELIVER  From here, go west along West Road, north side, for 400 m to
                         its end. 72 leaflets, on your right.
         2.     walk     Turn around and go east along West Road, north side, for
                         400 m to East Road.

      DONE: You're back at Surgery (north corner of West Road and East Road).

      """,
  )
}

test "nobody has time for a side if the only helper who can carry it hasn't" with scenarios {
  expect_plan(
    two_roads,
    "--leaflets 100",
    team: "helper Ann bag 20\nhelper Bob minutes 5\n",
    stdout: """
      LEAFLET PLAN
      It uses 10 of 100 leaflets, on 1 street side, with 1 of 2 helpers. Of 0.2 km on
      foot, 0.1 km is spent delivering.

      Helper  Leaflets  Bags  Distance    Time
      Ann           10     1    0.2 km  10 min
      No route for Bob.

      LEAFLETS TO PUT OUT
          10 at Surgery (north corner of West Road and East Road)

      STREETS COVERED
      Street     Sides  Leaflets
      East Road      1        10

      LEFT OUT: Nobody has time for them. Add helpers, or give them longer.
      Street     Sides  Leaflets
      West Road      1        72
      \u{c}
      HELPER 1 OF 1: Ann
      10 leaflets, 0.2 km, about 10 min

      BAG 1 OF 1: Take 10 leaflets at Surgery (north corner of West Road and East
                  Road).
         1. [ ] DELIVER  From here, go east along East Road, north side, for 100 m to
                         its end. 10 leaflets, on your left.
         2.     walk     Turn around and go west along East Road, north side, for
                         100 m to West Road.

      DONE: You're back at Surgery (north corner of West Road and East Road).

      """,
  )
}

const cut_square = """
  junction sw 0 0
  junction nw 0 120
  junction se 120 0
  junction ne 120 120
  street "West Road" sw nw 126 left 12 right 35
  street "Low Road" sw se 127 left 29 right 34
  street "Top Road" nw ne 122 left 0 right 0
  street "East Road" se ne 129 left 11 right 7
  street "The Cut" sw ne 170 left 0 right 14
  start Surgery sw south-west
  """

test "a --minutes that a team keeps within anyway changes nothing" with scenarios {
  expect_plan(
    cut_square,
    "--leaflets 300 {each("", "--minutes 30")}",
    team: "helper Ann bag 40\nhelper Bo\n",
    stdout: """
      LEAFLET PLAN
      It uses 142 of 300 leaflets, on 7 street sides, with 2 of 2 helpers. Of 1.3 km
      on foot, 1.0 km is spent delivering.

      Helper  Leaflets  Bags  Distance    Time
      Ann           61     2    0.8 km  30 min
      Bo            81     1    0.6 km  30 min

      LEAFLETS TO PUT OUT
         142 at Surgery (south-west corner of West Road, Low Road and The Cut)

      STREETS COVERED
      Street     Sides  Leaflets
      East Road      2        18
      Low Road       2        63
      The Cut        1        14
      West Road      2        47
      \u{c}
      HELPER 1 OF 2: Ann
      61 leaflets, 0.8 km, about 30 min

      BAG 1 OF 2: Take 35 leaflets at Surgery (south-west corner of West Road, Low
                  Road and The Cut).
         1.     walk     From here, cross West Road just north of the junction, to its
                         east side.
         2. [ ] DELIVER  Turn left and go north along West Road, east side, for 126 m
                         to Top Road. 35 leaflets, on your right.
         3.     walk     Turn left and cross West Road to its west side.
         4.     walk     Turn left and go south along West Road, west side, for 126 m
                         to Low Road and The Cut.

      BAG 2 OF 2: Take 26 leaflets at Surgery (south-west corner of West Road, Low
                  Road and The Cut).
         5. [ ] DELIVER  From here, go north along West Road, west side, for 126 m to
                         Top Road. 12 leaflets, on your left.
         6.     walk     Turn right and go east along Top Road, north side, for 122 m
                         to East Road and The Cut.
         7.     walk     Turn around and cross East Road just south of the junction,
                         to its west side.
         8. [ ] DELIVER  Bear left and go south-west along The Cut, south-east side,
                         for 170 m to West Road and Low Road. 14 leaflets, on your
                         left.
         9.     walk     Bear left and cross Low Road to the south-east corner.

      DONE: You're back at Surgery (south-west corner of West Road, Low Road and The
            Cut).
      \u{c}
      HELPER 2 OF 2: Bo
      81 leaflets, 0.6 km, about 30 min

      BAG 1 OF 1: Take 81 leaflets at Surgery (south-west corner of West Road, Low
                  Road and The Cut).
         1.     walk     From here, cross Low Road just east of the junction, to its
                         north side.
         2. [ ] DELIVER  Turn right and go east along Low Road, north side, for 127 m
                         to East Road. 29 leaflets, on your left.
         3. [ ] DELIVER  Turn left and go north along East Road, west side, for 129 m
                         to Top Road and The Cut. 11 leaflets, on your left.
         4.     walk     Turn right and cross East Road to the south-east corner.
         5. [ ] DELIVER  Turn right and go south along East Road, east side, for 129 m
                         to Low Road. 7 leaflets, on your left.
         6. [ ] DELIVER  Turn right and go west along Low Road, south side, for 127 m
                         to West Road and The Cut. 34 leaflets, on your left.

      DONE: You're back at Surgery (south-west corner of West Road, Low Road and The
            Cut).

      """,
  )
}

type SmallTownSize = Int where 2 <= it <= 3

fn sheets_of(run: CommandResult) -> List<Text> { copy pages_of(run.stdout)[1..] }

test "a --minutes that's kept anyway changes no sheet, whatever the bags, limits and rests" (
  seed: Int,
  size: SmallTownSize,
) with scenarios {
  set_time_limit(120s)
  var rng = random.new(seed), team = List<audit.Helper>()
  (leaflets, times) = (50 + rng.below(250), [1, 1, 12][rng.below(3)])
  for number in 0..2 + rng.below(3) {
    minutes: Int? = if rng.chance(0.4) { 1 + rng.below(50 * times) } else { none }
    name = if minutes is none { "Pat{number}" } else { "Own{number}" }
    team.push(audit.Helper { name, bag: [10, 20, 250][rng.below(3)], minutes })
  }

  town = towns.lengthened(towns.random_town(seed, size), times)
  rest = if rng.chance(0.5) { "--rest {1 + rng.below(60)}" } else { "" }
  command = "- --leaflets {leaflets} --worth {[12, 100][rng.below(2)] * times} --team team {rest}"
  with_tool(() => {
    write_team(team)
    usual = sheets_of(run_command(command, input: town))
    longest = usual
      .filter(sheet => sheet.contains(": Pat"))
      .map(sheet => audit.printed_minutes(sheet.lines()[1]))
      .max()
    for spare in [0, 1 + rng.below(30)] {
      limited = run_command("{command} --minutes {(longest else 1) + spare}", input: town)
      expect sheets_of(limited) == usual
    }
  })
}
