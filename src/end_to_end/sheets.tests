// How the sheets are laid out.

import server/scenarios { run_command }
import ../main { elm_close, expect_plan, pages_of, with_tool }
import ./small_maps { two_roads }

test "a sheet says where to deliver, where to walk and when to refill" with scenarios {
  with_tool(() => {
    run = run_command("close --leaflets 10")
    expect run.exit_code == 0 and run.stderr == ""
    pages = pages_of(run.stdout)
    expect pages.size == 2 and pages[0].starts_with("LEAFLET PLAN\n")
    expect pages[1] == """
      HELPER 1 OF 1
      10 leaflets, 0.3 km, about 10 min

      BAG 1 OF 1: Take 10 leaflets at Surgery (Elm Close, west of gate).
         1. [ ] DELIVER  From here, go north along Elm Close, west side, for 120 m to
                         its end. 10 leaflets, on your left. Skip 2 no-ads mailboxes.
         2.     walk     Turn around and go south along Elm Close, west side, for
                         120 m to its end.

      DONE: You're back at Surgery (Elm Close, west of gate).

      """

    expect run_command("close --leaflets 19 --bag 10").stdout.contains("BAG 2 OF 2")
    expect run_command("- --leaflets 19", input: elm_close) == run_command("close --leaflets 19")
  })
}

test "each sheet begins a new page" with scenarios {
  with_tool(() => {
    expect run_command("close --leaflets 19 --helpers 2").stdout.contains("\u{c}\nHELPER 2 OF 2\n")
  })
}

const two_boxes = """
  junction a 0 0
  junction b 300 0
  junction c 600 0
  street "Long Road" a b 300 left 40 right 0
  street "Long Road" b c 300 left 30 right 0
  start Surgery a north
  refill Bakery b north
  refill Chapel c south
  """

test "a bag is refilled at a box on the way, and a box that isn't used gets no leaflets"
    with scenarios {
  expect_plan(two_boxes, "--leaflets 70 --bag 40", stdout: """
    LEAFLET PLAN
    It uses 70 of 70 leaflets, on 2 street sides, with 1 of 1 helper. Of 1.2 km on
    foot, 0.6 km is spent delivering.

    Helper  Leaflets  Bags  Distance    Time
         1        70     2    1.2 km  40 min

    LEAFLETS TO PUT OUT
        40 at Surgery (Long Road, north of a)
        30 at Bakery (Long Road, north of b)

    STREETS COVERED
    Street     Sides  Leaflets
    Long Road      2        70
    \u{c}
    HELPER 1 OF 1
    70 leaflets, 1.2 km, about 40 min

    BAG 1 OF 2: Take 40 leaflets at Surgery (Long Road, north of a).
       1. [ ] DELIVER  From here, go east along Long Road, north side, for 300 m to
                       b. 40 leaflets, on your left.

    BAG 2 OF 2: Take 30 leaflets at Bakery (Long Road, north of b).
       2. [ ] DELIVER  From here, go east along Long Road, north side, for 300 m to
                       its end. 30 leaflets, on your left.
       3.     walk     Turn around and go west along Long Road, north side, for
                       600 m to its end.

    DONE: You're back at Surgery (Long Road, north of a).

    """)
}

const side_street = """
  junction a 0 0
  junction b 100 0
  junction c 200 0
  junction n 100 80
  street "Long Road" a b 100 left 16 no-ads 1 right 0
  street "Long Road" c b 100 left 0 right 14 no-ads 2
  street "Ash Close" b n 80 left 0 right 0
  start Surgery a north
  """

test "one step delivers along a street and over a quiet side street" with scenarios {
  expect_plan(side_street, "--leaflets 27", stdout: """
    LEAFLET PLAN
    It uses 27 of 27 leaflets, on 2 street sides, with 1 of 1 helper. Of 0.5 km on
    foot, 0.2 km is spent delivering.

    Helper  Leaflets  Bags  Distance    Time
         1        27     1    0.5 km  15 min

    LEAFLETS TO PUT OUT
        27 at Surgery (Long Road, north of a)

    STREETS COVERED
    Street     Sides  Leaflets
    Long Road      2        27
    \u{c}
    HELPER 1 OF 1
    27 leaflets, 0.5 km, about 15 min

    BAG 1 OF 1: Take 27 leaflets at Surgery (Long Road, north of a).
       1. [ ] DELIVER  From here, go east along Long Road, north side, for 200 m to
                       its end, crossing Ash Close. 27 leaflets, on your left. Skip
                       3 no-ads mailboxes.
       2.     walk     Turn around and go west along Long Road, north side, for
                       200 m to its end, crossing Ash Close.

    DONE: You're back at Surgery (Long Road, north of a).

    """)
}

test "sheets are numbered among the helpers who are needed" with scenarios {
  expect_plan(two_roads.replace("72", "60"), "--leaflets 70 --helpers 3", stdout: """
    LEAFLET PLAN
    It uses 70 of 70 leaflets, on 2 street sides, with 2 of 3 helpers. Of 1.0 km on
    foot, 0.5 km is spent delivering.

    Helper  Leaflets  Bags  Distance    Time
         1        10     1    0.2 km  10 min
         2        60     1    0.8 km  30 min

    LEAFLETS TO PUT OUT
        70 at Surgery (north corner of West Road and East Road)

    STREETS COVERED
    Street     Sides  Leaflets
    East Road      1        10
    West Road      1        60
    \u{c}
    HELPER 1 OF 2
    10 leaflets, 0.2 km, about 10 min

    BAG 1 OF 1: Take 10 leaflets at Surgery (north corner of West Road and East
                Road).
       1. [ ] DELIVER  From here, go east along East Road, north side, for 100 m to
                       its end. 10 leaflets, on your left.
       2.     walk     Turn around and go west along East Road, north side, for
                       100 m to West Road.

    DONE: You're back at Surgery (north corner of West Road and East Road).
    \u{c}
    HELPER 2 OF 2
    60 leaflets, 0.8 km, about 30 min

    BAG 1 OF 1: Take 60 leaflets at Surgery (north corner of West Road and East
                Road).
       1. [ ] DELIVER  From here, go west along West Road, north side, for 400 m to
                       its end. 60 leaflets, on your right.
       2.     walk     Turn around and go east along West Road, north side, for
                       400 m to East Road.

    DONE: You're back at Surgery (north corner of West Road and East Road).

    """)
}
