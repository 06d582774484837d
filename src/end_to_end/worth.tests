// Which sides are worth covering.

import server/scenarios { run_command }
import ../main { expect_plan, with_tool }
import ./small_maps { far_yard }

const even_close = """
  junction gate 0 0
  junction head 0 100
  street "Elm Close" gate head 100 left 10 right 10
  start Surgery gate west
  """

test "a side that's exactly --worth times its leaflets long is covered" with scenarios {
  expect_plan(even_close, "--leaflets 20 --worth 10", stdout: """
    LEAFLET PLAN
    It uses 20 of 20 leaflets, on 2 street sides, with 1 of 1 helper. Of 0.3 km on
    foot, 0.2 km is spent delivering.

    Helper  Leaflets  Bags  Distance    Time
         1        20     1    0.3 km  10 min

    LEAFLETS TO PUT OUT
        20 at Surgery (Elm Close, west of gate)

    STREETS COVERED
    Street     Sides  Leaflets
    Elm Close      2        20
    \u{c}
    HELPER 1 OF 1
    20 leaflets, 0.3 km, about 10 min

    BAG 1 OF 1: Take 20 leaflets at Surgery (Elm Close, west of gate).
       1. [ ] DELIVER  From here, go north along Elm Close, west side, for 100 m to
                       its end. 10 leaflets, on your left.
       2.     walk     Turn right and cross Elm Close to its east side.
       3. [ ] DELIVER  Turn right and go south along Elm Close, east side, for 100 m
                       to its end. 10 leaflets, on your left.
       4.     walk     Turn right and cross Elm Close to its west side.

    DONE: You're back at Surgery (Elm Close, west of gate).

    """)
}

test "a side that's longer than --worth times its leaflets is left out" with scenarios {
  with_tool(() => {
    run = run_command("- --leaflets 20 --worth 9", input: even_close)
    expect run.exit_code == 1 and run.stdout == ""
    expect run.stderr.starts_with("LEFT OUT: The mailboxes are too far apart.")
  })
}

const square = """
  junction a 0 0
  junction b 100 0
  junction c 100 100
  junction d 0 100
  street "Ash Road" a b 100 left 20 right 2
  street "Beech Road" b c 100 left 20 right 2
  street "Cedar Road" c d 100 left 20 right 2
  street "Dale Road" d a 100 left 20 right 2
  start Surgery a north-east
  """

test "a low --worth leaves out the thin sides, and keeps the good ones" with scenarios {
  expect_plan(square, "--leaflets 100 --worth 8", stdout: """
    LEAFLET PLAN
    It uses 80 of 100 leaflets, on 4 street sides, with 1 of 1 helper. Of 0.4 km on
    foot, 0.4 km is spent delivering.

    Helper  Leaflets  Bags  Distance    Time
         1        80     1    0.4 km  30 min

    LEAFLETS TO PUT OUT
        80 at Surgery (north-east corner of Ash Road and Dale Road)

    STREETS COVERED
    Street      Sides  Leaflets
    Ash Road        1        20
    Beech Road      1        20
    Cedar Road      1        20
    Dale Road       1        20

    LEFT OUT: The mailboxes are too far apart. Raise --worth to consider them.
    Street      Sides  Leaflets
    Ash Road        1         2
    Beech Road      1         2
    Cedar Road      1         2
    Dale Road       1         2
    \u{c}
    HELPER 1 OF 1
    80 leaflets, 0.4 km, about 30 min

    BAG 1 OF 1: Take 80 leaflets at Surgery (north-east corner of Ash Road and Dale
                Road).
       1. [ ] DELIVER  From here, go east along Ash Road, north side, for 100 m to
                       Beech Road. 20 leaflets, on your left.
       2. [ ] DELIVER  Turn left and go north along Beech Road, west side, for 100 m
                       to Cedar Road. 20 leaflets, on your left.
       3. [ ] DELIVER  Turn left and go west along Cedar Road, south side, for 100 m
                       to Dale Road. 20 leaflets, on your left.
       4. [ ] DELIVER  Turn left and go south along Dale Road, east side, for 100 m
                       to Ash Road. 20 leaflets, on your left.

    DONE: You're back at Surgery (north-east corner of Ash Road and Dale Road).

    """)
}

const over_the_road = """
  junction a 0 0
  junction b 100 0
  street "High Street" a b 100 left 0 right 10 busy
  crossing a toward b
  start Surgery a north
  """

test "a side that's just over a safe crossing is covered" with scenarios {
  expect_plan(over_the_road, "--leaflets 10 --worth 10", stdout: """
    LEAFLET PLAN
    It uses 10 of 10 leaflets, on 1 street side, with 1 of 1 helper. Of 0.3 km on
    foot, 0.1 km is spent delivering.

    Helper  Leaflets  Bags  Distance    Time
         1        10     1    0.3 km  10 min

    LEAFLETS TO PUT OUT
        10 at Surgery (High Street, north of a)

    STREETS COVERED
    Street       Sides  Leaflets
    High Street      1        10
    \u{c}
    HELPER 1 OF 1
    10 leaflets, 0.3 km, about 10 min

    BAG 1 OF 1: Take 10 leaflets at Surgery (High Street, north of a).
       1. (!) CROSS    From here, cross High Street at the safe crossing, to its
                       south side.
       2. [ ] DELIVER  Turn left and go east along High Street, south side, for
                       100 m to its end. 10 leaflets, on your right.
       3.     walk     Turn around and go west along High Street, south side, for
                       100 m to its end.
       4. (!) CROSS    Turn right and cross High Street at the safe crossing, to its
                       north side.

    DONE: You're back at Surgery (High Street, north of a).

    """)
}

const one_taker = """
  junction gate 0 0
  junction head 0 100
  street "Elm Close" gate head 100 left 3 no-ads 2 right 0
  start Surgery gate west
  """

test "a side by the start is covered, though the helper has to walk back along it" with scenarios {
  expect_plan(one_taker, "--leaflets 10", stdout: """
    LEAFLET PLAN
    It uses 1 of 10 leaflets, on 1 street side, with 1 of 1 helper. Of 0.2 km on
    foot, 0.1 km is spent delivering.

    Helper  Leaflets  Bags  Distance   Time
         1         1     1    0.2 km  5 min

    LEAFLETS TO PUT OUT
         1 at Surgery (Elm Close, west of gate)

    STREETS COVERED
    Street     Sides  Leaflets
    Elm Close      1         1
    \u{c}
    HELPER 1 OF 1
    1 leaflet, 0.2 km, about 5 min

    BAG 1 OF 1: Take 1 leaflet at Surgery (Elm Close, west of gate).
       1. [ ] DELIVER  From here, go north along Elm Close, west side, for 100 m to
                       its end. 1 leaflet, on your left. Skip 2 no-ads mailboxes.
       2.     walk     Turn around and go south along Elm Close, west side, for
                       100 m to its end.

    DONE: You're back at Surgery (Elm Close, west of gate).

    """)
}

test "a side that isn't worth the walk is listed, after the other reasons" with scenarios {
  expect_plan(far_yard, "--leaflets 25", stdout: """
    LEAFLET PLAN
    It uses 20 of 25 leaflets, on 2 street sides, with 1 of 1 helper. Of 0.3 km on
    foot, 0.2 km is spent delivering.

    Helper  Leaflets  Bags  Distance    Time
         1        20     1    0.3 km  10 min

    LEAFLETS TO PUT OUT
        20 at Surgery (Elm Close, west of gate)

    STREETS COVERED
    Street     Sides  Leaflets
    Elm Close      2        20

    LEFT OUT: The mailboxes are too far apart. Raise --worth to consider them.
    Street     Sides  Leaflets
    Farm Lane      1         1

    LEFT OUT: The walk to reach them is too long. Raise --worth to consider them.
    Street    Sides  Leaflets
    The Yard      1         5
    \u{c}
    HELPER 1 OF 1
    20 leaflets, 0.3 km, about 10 min

    BAG 1 OF 1: Take 20 leaflets at Surgery (Elm Close, west of gate).
       1. [ ] DELIVER  From here, go north along Elm Close, west side, for 100 m to
                       Farm Lane. 10 leaflets, on your left.
       2.     walk     Turn right and cross Elm Close to its east side.
       3. [ ] DELIVER  Turn right and go south along Elm Close, east side, for 100 m
                       to its end. 10 leaflets, on your left.
       4.     walk     Turn right and cross Elm Close to its west side.

    DONE: You're back at Surgery (Elm Close, west of gate).

    """)
}

test "a distant side isn't listed if it needs more leaflets than are left over" with scenarios {
  expect_plan(far_yard, "--leaflets 24", stdout: """
    LEAFLET PLAN
    It uses 20 of 24 leaflets, on 2 street sides, with 1 of 1 helper. Of 0.3 km on
    foot, 0.2 km is spent delivering.

    Helper  Leaflets  Bags  Distance    Time
         1        20     1    0.3 km  10 min

    LEAFLETS TO PUT OUT
        20 at Surgery (Elm Close, west of gate)

    STREETS COVERED
    Street     Sides  Leaflets
    Elm Close      2        20

    LEFT OUT: The mailboxes are too far apart. Raise --worth to consider them.
    Street     Sides  Leaflets
    Farm Lane      1         1
    \u{c}
    HELPER 1 OF 1
    20 leaflets, 0.3 km, about 10 min

    BAG 1 OF 1: Take 20 leaflets at Surgery (Elm Close, west of gate).
       1. [ ] DELIVER  From here, go north along Elm Close, west side, for 100 m to
                       Farm Lane. 10 leaflets, on your left.
       2.     walk     Turn right and cross Elm Close to its east side.
       3. [ ] DELIVER  Turn right and go south along Elm Close, east side, for 100 m
                       to its end. 10 leaflets, on your left.
       4.     walk     Turn right and cross Elm Close to its west side.

    DONE: You're back at Surgery (Elm Close, west of gate).

    """)
}

const lone_yard = """
  junction gate 0 0
  junction head 0 100
  street "Elm Close" gate head 100 left 0 right 0
  start Surgery gate west
  junction gap 0 2100
  junction yard 50 2100
  street "Farm Lane" head gap 2000 left 0 right 0
  street "The Yard" gap yard 50 left 5 right 0
  """

test "a distant side is listed on standard error when nothing can be covered" with scenarios {
  with_tool(() => {
    run = run_command("- --leaflets 25", input: lone_yard)
    expect run.exit_code == 1 and run.stdout == ""
    expect run.stderr.starts_with("""
      LEFT OUT: The walk to reach them is too long. Raise --worth to consider them.
      Street    Sides  Leaflets
      The Yard      1         5

      """)
  })
}

const two_hamlets = """
  junction a 0 0
  junction b 1000 0
  junction c 1200 0
  junction d 1400 0
  junction e 1900 0
  junction f 2100 0
  street Lane a b 1000 left 0 right 0
  street Green b c 200 left 10 right 0
  street Green c d 200 left 10 right 0
  street Lane d e 500 left 0 right 0
  street Mill e f 200 left 36 right 0
  start Surgery a north
  """

test "hamlets along one road are covered if they pay together" with scenarios {
  expect_plan(two_hamlets, "--leaflets 300 {each("", "--worth 76")}", stdout: """
    LEAFLET PLAN
    It uses 56 of 300 leaflets, on 3 street sides, with 1 of 1 helper. Of 4.2 km on
    foot, 0.6 km is spent delivering.

    Helper  Leaflets  Bags  Distance        Time
         1        56     1    4.2 km  1 h 10 min

    LEAFLETS TO PUT OUT
        56 at Surgery (Lane, north of a)

    STREETS COVERED
    Street  Sides  Leaflets
    Green       2        20
    Mill        1        36
    \u{c}
    HELPER 1 OF 1
    56 leaflets, 4.2 km, about 1 h 10 min

    BAG 1 OF 1: Take 56 leaflets at Surgery (Lane, north of a).
       1.     walk     From here, go east along Lane, north side, for 1,000 m to
                       Green.
       2. [ ] DELIVER  Keep straight on and go east along Green, north side, for
                       400 m to Lane. 20 leaflets, on your left.
       3.     walk     Keep straight on and go east along Lane, north side, for
                       500 m to Mill.
       4. [ ] DELIVER  Keep straight on and go east along Mill, north side, for
                       200 m to its end. 36 leaflets, on your left.
       5.     walk     Turn around and go west along Mill, north side, for 200 m to
                       Lane.
       6.     walk     Keep straight on and go west along Lane, north side, for
                       500 m to Green.
       7.     walk     Keep straight on and go west along Green, north side, for
                       400 m to Lane.
       8.     walk     Keep straight on and go west along Lane, north side, for
                       1,000 m to its end.

    DONE: You're back at Surgery (Lane, north of a).

    """)
}

// The 56 leaflets are worth 4,256 m, and the walk is 4,200 m, and 20 for crossing over.
test "hamlets with houses on both sides are covered if they pay together" with scenarios {
  map = two_hamlets
    .replace("left 10 right 0", "left 5 right 5")
    .replace("left 36 right 0", "left 18 right 18")
  with_tool(() => {
    run = run_command("- --leaflets 300 --worth 76", input: map)
    expect run.stdout.contains("It uses 56 of 300 leaflets")
  })
}
