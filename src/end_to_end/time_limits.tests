// What's covered when time is short.

import server/scenarios { run_command, write_file }
import ../main { expect_plan, with_tool }
import ./small_maps { far_yard, one_close, two_roads }

test "a printed time may equal --minutes" with scenarios {
  expect_plan(two_roads.replace("72", "60"), "--leaflets 100 --minutes 35", stdout: """
    LEAFLET PLAN
    It uses 70 of 100 leaflets, on 2 street sides, with 1 of 1 helper. Of 1.0 km on
    foot, 0.5 km is spent delivering.

    Helper  Leaflets  Bags  Distance    Time
         1        70     1    1.0 km  35 min

    LEAFLETS TO PUT OUT
        70 at Surgery (north corner of West Road and East Road)

    STREETS COVERED
    Street     Sides  Leaflets
    East Road      1        10
    West Road      1        60
    \u{c}
    HELPER 1 OF 1
    70 leaflets, 1.0 km, about 35 min

    BAG 1 OF 1: Take 70 leaflets at Surgery (north corner of West Road and East
                Road).
       1. [ ] DELIVER  From here, go east along East Road, north side, for 100 m to
                       its end. 10 leaflets, on your left.
       2.     walk     Turn around and go west along East Road, north side, for
                       100 m to West Road.
       3. [ ] DELIVER  Keep straight on and go west along West Road, north side, for
                       400 m to its end. 60 leaflets, on your right.
       4.     walk     Turn around and go east along West Road, north side, for
                       400 m to East Road.

    DONE: You're back at Surgery (north corner of West Road and East Road).

    """)
}

test "32 minutes' work doesn't fit in 34, so the thinner side is left out" with scenarios {
  expect_plan(two_roads.replace("72", "60"), "--leaflets 90 --minutes 34", stdout: """
    LEAFLET PLAN
    It uses 60 of 90 leaflets, on 1 street side, with 1 of 1 helper. Of 0.8 km on
    foot, 0.4 km is spent delivering.

    Helper  Leaflets  Bags  Distance    Time
         1        60     1    0.8 km  30 min

    LEAFLETS TO PUT OUT
        60 at Surgery (north corner of West Road and East Road)

    STREETS COVERED
    Street     Sides  Leaflets
    West Road      1        60

    LEFT OUT: Nobody has time for them. Add helpers, or give them longer.
    Street     Sides  Leaflets
    East Road      1        10
    \u{c}
    HELPER 1 OF 1
    60 leaflets, 0.8 km, about 30 min

    BAG 1 OF 1: Take 60 leaflets at Surgery (north corner of West Road and East
                Road).
       1. [ ] DELIVER  From here, go west along West Road, north side, for 400 m to
                       its end. 60 leaflets, on your right.
       2.     walk     Turn around and go east along West Road, north side, for
                       400 m to East Road.

    DONE: You're back at Surgery (north corner of West Road and East Road).

    """)
}

test "if nobody has time for anything, that goes to standard error" with scenarios {
  with_tool(() => {
    run = run_command("- --leaflets 100 --helpers 2 --minutes {each(1, 9)}", input: two_roads)
    expect run.exit_code == 1 and run.stdout == ""
    expect run.stderr.starts_with("LEFT OUT: Nobody has time for them.")
  })
}

test "time limits are among the causes when nothing can be covered" with scenarios {
  with_tool(() => {
    run = run_command("- --leaflets 10 --minutes 4", input: one_close)
    expect run.exit_code == 1 and run.stdout == ""
    expect run.stderr.ends_with("with these --leaflets, --bag, --worth and time limits\n")
  })
}

test "time limits are blamed if any helper has one, and only then" with scenarios {
  with_tool(() => {
    for (team, flag, ending) in [
      ("helper Ann\nhelper Bo minutes 60", "", "--worth and time limits\n"),
      ("helper Ann\nhelper Bo", "--minutes 60", "--worth and time limits\n"),
      ("helper Ann\nhelper Bo", "--rest 20", "--bag and --worth\n"),
    ] {
      write_file("team", team)
      run = run_command("- --leaflets 9 --team team {flag}", input: one_close)
      expect run.stderr.ends_with(ending)
    }
  })
}

test "a plan that keeps within --minutes is unchanged, but lack of time is the earlier reason"
    with scenarios {
  with_tool(() => {
    usual = run_command("- --leaflets 25", input: far_yard).stdout
    expect run_command("- --leaflets 25 --minutes 70", input: far_yard).stdout == usual
    expect run_command("- --leaflets 25 --minutes 65", input: far_yard).stdout == usual.replace(
      "The walk to reach them is too long. Raise --worth to consider them.",
      "Nobody has time for them. Add helpers, or give them longer.",
    )
  })
}

const home_and_farm = """
  junction a 0 0
  junction b 100 0
  junction c 2100 0
  junction d 2200 0
  street "Home Road" a b 100 left 10 right 0
  street "Long Lane" b c 2000 left 0 right 0
  street "Farm Road" c d 100 left 5 right 0
  start Surgery a north
  """

test "a side that's neither worth its walk nor within anybody's time is listed for time"
    with scenarios {
  expect_plan(home_and_farm, "--leaflets 100 --minutes 30", stdout: """
    LEAFLET PLAN
    It uses 10 of 100 leaflets, on 1 street side, with 1 of 1 helper. Of 0.2 km on
    foot, 0.1 km is spent delivering.

    Helper  Leaflets  Bags  Distance    Time
         1        10     1    0.2 km  10 min

    LEAFLETS TO PUT OUT
        10 at Surgery (Home Road, north of a)

    STREETS COVERED
    Street     Sides  Leaflets
    Home Road      1        10

    LEFT OUT: Nobody has time for them. Add helpers, or give them longer.
    Street     Sides  Leaflets
    Farm Road      1         5
    \u{c}
    HELPER 1 OF 1
    10 leaflets, 0.2 km, about 10 min

    BAG 1 OF 1: Take 10 leaflets at Surgery (Home Road, north of a).
       1. [ ] DELIVER  From here, go east along Home Road, north side, for 100 m to
                       Long Lane. 10 leaflets, on your left.
       2.     walk     Turn around and go west along Home Road, north side, for
                       100 m to its end.

    DONE: You're back at Surgery (Home Road, north of a).

    """)
}

const near_and_far = """
  junction a 0 0
  junction b 500 0
  junction c 600 0
  junction d 700 0
  junction e 2700 0
  junction f 2800 0
  junction g 2900 0
  street Lane a b 500 left 0 right 0
  street Near b c 100 left 10 right 0
  street Near c d 100 left 10 right 0
  street Lane d e 2000 left 0 right 0
  street Far e f 100 left 40 right 0
  street Far f g 100 left 30 right 0
  start Surgery a north
  """

test "a longer --minutes still covers the street that a shorter one does" with scenarios {
  expect_plan(near_and_far, "--leaflets 300 --minutes {each(80, 85)}", stdout: """
    LEAFLET PLAN
    It uses 20 of 300 leaflets, on 2 street sides, with 1 of 1 helper. Of 1.4 km on
    foot, 0.2 km is spent delivering.

    Helper  Leaflets  Bags  Distance    Time
         1        20     1    1.4 km  25 min

    LEAFLETS TO PUT OUT
        20 at Surgery (Lane, north of a)

    STREETS COVERED
    Street  Sides  Leaflets
    Near        2        20

    LEFT OUT: Nobody has time for them. Add helpers, or give them longer.
    Street  Sides  Leaflets
    Far         2        70
    \u{c}
    HELPER 1 OF 1
    20 leaflets, 1.4 km, about 25 min

    BAG 1 OF 1: Take 20 leaflets at Surgery (Lane, north of a).
       1.     walk     From here, go east along Lane, north side, for 500 m to Near.
       2. [ ] DELIVER  Keep straight on and go east along Near, north side, for
                       200 m to Lane. 20 leaflets, on your left.
       3.     walk     Turn around and go west along Near, north side, for 200 m to
                       Lane.
       4.     walk     Keep straight on and go west along Lane, north side, for
                       500 m to its end.

    DONE: You're back at Surgery (Lane, north of a).

    """)
}

test "a helper's own long limit doesn't lose a near street to a distant one" with scenarios {
  expect_plan(near_and_far, "--leaflets 300", team: "helper Ann minutes 95 bag 40\n", stdout: """
    LEAFLET PLAN
    It uses 20 of 300 leaflets, on 2 street sides, with 1 of 1 helper. Of 1.4 km on
    foot, 0.2 km is spent delivering.

    Helper  Leaflets  Bags  Distance    Time
    Ann           20     1    1.4 km  25 min

    LEAFLETS TO PUT OUT
        20 at Surgery (Lane, north of a)

    STREETS COVERED
    Street  Sides  Leaflets
    Near        2        20

    LEFT OUT: Nobody has time for them. Add helpers, or give them longer.
    Street  Sides  Leaflets
    Far         2        70
    \u{c}
    HELPER 1 OF 1: Ann
    20 leaflets, 1.4 km, about 25 min

    BAG 1 OF 1: Take 20 leaflets at Surgery (Lane, north of a).
       1.     walk     From here, go east along Lane, north side, for 500 m to Near.
       2. [ ] DELIVER  Keep straight on and go east along Near, north side, for
                       200 m to Lane. 20 leaflets, on your left.
       3.     walk     Turn around and go west along Near, north side, for 200 m to
                       Lane.
       4.     walk     Keep straight on and go west along Lane, north side, for
                       500 m to its end.

    DONE: You're back at Surgery (Lane, north of a).

    """)
}

const east_and_west = """
  junction a 0 0
  junction b 500 0
  junction c 600 0
  junction d -3000 0
  junction e -3100 0
  junction f -3200 0
  street "East Lane" a b 500 left 0 right 0
  street Near b c 100 left 16 right 0
  street "West Lane" a d 3000 left 0 right 0
  street Far d e 100 left 0 right 50
  street Far e f 100 left 0 right 50
  start Surgery a north
  """

test "with time for only one of two estates, more time doesn't pick the much smaller"
    with scenarios {
  expect_plan(east_and_west, "--leaflets 300 --minutes {each(110, 120)}", stdout: """
    LEAFLET PLAN
    It uses 100 of 300 leaflets, on 2 street sides, with 1 of 1 helper. Of 6.4 km on
    foot, 0.2 km is spent delivering.

    Helper  Leaflets  Bags  Distance        Time
         1       100     1    6.4 km  1 h 50 min

    LEAFLETS TO PUT OUT
       100 at Surgery (north corner of East Lane and West Lane)

    STREETS COVERED
    Street  Sides  Leaflets
    Far         2       100

    LEFT OUT: Nobody has time for them. Add helpers, or give them longer.
    Street  Sides  Leaflets
    Near        1        16
    \u{c}
    HELPER 1 OF 1
    100 leaflets, 6.4 km, about 1 h 50 min

    BAG 1 OF 1: Take 100 leaflets at Surgery (north corner of East Lane and West
                Lane).
       1.     walk     From here, go west along West Lane, north side, for 3,000 m
                       to Far.
       2. [ ] DELIVER  Keep straight on and go west along Far, north side, for 200 m
                       to its end. 100 leaflets, on your right.
       3.     walk     Turn around and go east along Far, north side, for 200 m to
                       West Lane.
       4.     walk     Keep straight on and go east along West Lane, north side, for
                       3,000 m to East Lane.

    DONE: You're back at Surgery (north corner of East Lane and West Lane).

    """)
}
