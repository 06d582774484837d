// Rests on long routes.

import server/scenarios { run_command, write_file }
import ../main { expect_plan, pages_of, with_tool }
import ../towns

const long_lane = """
  junction a 0 0
  junction b 4620 0
  street "Long Lane" a b 4620 left 250 right 0
  start Surgery a north
  """

test "a route of exactly three hours has no rest" with scenarios {
  expect_plan(long_lane, "--leaflets 250 --rest 20", stdout: """
    LEAFLET PLAN
    It uses 250 of 250 leaflets, on 1 street side, with 1 of 1 helper. Of 9.3 km on
    foot, 4.7 km is spent delivering.

    Helper  Leaflets  Bags  Distance        Time
         1       250     1    9.3 km  3 h 00 min

    LEAFLETS TO PUT OUT
       250 at Surgery (Long Lane, north of a)

    STREETS COVERED
    Street     Sides  Leaflets
    Long Lane      1       250
    \u{c}
    HELPER 1 OF 1
    250 leaflets, 9.3 km, about 3 h 00 min

    BAG 1 OF 1: Take 250 leaflets at Surgery (Long Lane, north of a).
       1. [ ] DELIVER  From here, go east along Long Lane, north side, for 4,620 m
                       to its end. 250 leaflets, on your left.
       2.     walk     Turn around and go west along Long Lane, north side, for
                       4,620 m to its end.

    DONE: You're back at Surgery (Long Lane, north of a).

    """)
}

test "a rest is added before the time is rounded up" with scenarios {
  expect_plan(long_lane.replace("4620", "4621"), "--leaflets 250 --rest 7", stdout: """
    LEAFLET PLAN
    It uses 250 of 250 leaflets, on 1 street side, with 1 of 1 helper. Of 9.3 km on
    foot, 4.7 km is spent delivering.

    Helper  Leaflets  Bags  Distance        Time
         1       250     1    9.3 km  3 h 10 min

    LEAFLETS TO PUT OUT
       250 at Surgery (Long Lane, north of a)

    STREETS COVERED
    Street     Sides  Leaflets
    Long Lane      1       250
    \u{c}
    HELPER 1 OF 1
    250 leaflets, 9.3 km, about 3 h 10 min

    BAG 1 OF 1: Take 250 leaflets at Surgery (Long Lane, north of a).
       1. [ ] DELIVER  From here, go east along Long Lane, north side, for 4,621 m
                       to its end. 250 leaflets, on your left.
       2.     REST     Stop here for 7 min.
       3.     walk     Turn around and go west along Long Lane, north side, for
                       4,621 m to its end.

    DONE: You're back at Surgery (Long Lane, north of a).

    """)
}

const three_roads = """
  junction a 0 0
  junction b 2000 0
  junction c 2000 -1000
  junction d 3000 -1000
  street "Top Road" a b 2000 left 100 right 0
  street "Hill Road" b c 1000 left 150 right 0
  street "Low Road" c d 1000 left 150 right 0
  start Surgery a north
  """

test "the rest follows the delivery that passes half of the leaflets" with scenarios {
  expect_plan(three_roads, "--leaflets 400 --bag 400 --rest 20", stdout: """
    LEAFLET PLAN
    It uses 400 of 400 leaflets, on 3 street sides, with 1 of 1 helper. Of 8.0 km on
    foot, 4.0 km is spent delivering.

    Helper  Leaflets  Bags  Distance        Time
         1       400     1    8.0 km  3 h 45 min

    LEAFLETS TO PUT OUT
       400 at Surgery (Top Road, north of a)

    STREETS COVERED
    Street     Sides  Leaflets
    Hill Road      1       150
    Low Road       1       150
    Top Road       1       100
    \u{c}
    HELPER 1 OF 1
    400 leaflets, 8.0 km, about 3 h 45 min

    BAG 1 OF 1: Take 400 leaflets at Surgery (Top Road, north of a).
       1. [ ] DELIVER  From here, go east along Top Road, north side, for 2,000 m to
                       Hill Road. 100 leaflets, on your left.
       2. [ ] DELIVER  Turn right and go south along Hill Road, east side, for
                       1,000 m to Low Road. 150 leaflets, on your left.
       3.     REST     Stop here for 20 min.
       4. [ ] DELIVER  Turn left and go east along Low Road, north side, for 1,000 m
                       to its end. 150 leaflets, on your left.
       5.     walk     Turn around and go west along Low Road, north side, for
                       1,000 m to Hill Road.
       6.     walk     Turn right and go north along Hill Road, east side, for
                       1,000 m to Top Road.
       7.     walk     Turn left and go west along Top Road, north side, for 2,000 m
                       to its end.

    DONE: You're back at Surgery (Top Road, north of a).

    """)
}

test "a rest comes at exactly half of the leaflets, and a long one is given in minutes"
    with scenarios {
  expect_plan(
    three_roads.replace("left 100", "left 200").replace("left 150", "left 100"),
    "--leaflets 400 --bag 400 --rest 90",
    stdout: """
      LEAFLET PLAN
      It uses 400 of 400 leaflets, on 3 street sides, with 1 of 1 helper. Of 8.0 km on
      foot, 4.0 km is spent delivering.

      Helper  Leaflets  Bags  Distance        Time
           1       400     1    8.0 km  4 h 55 min

      LEAFLETS TO PUT OUT
         400 at Surgery (Top Road, north of a)

      STREETS COVERED
      Street     Sides  Leaflets
      Hill Road      1       100
      Low Road       1       100
      Top Road       1       200
      \u{c}
      HELPER 1 OF 1
      400 leaflets, 8.0 km, about 4 h 55 min

      BAG 1 OF 1: Take 400 leaflets at Surgery (Top Road, north of a).
         1. [ ] DELIVER  From here, go east along Top Road, north side, for 2,000 m to
                         Hill Road. 200 leaflets, on your left.
         2.     REST     Stop here for 90 min.
         3. [ ] DELIVER  Turn right and go south along Hill Road, east side, for
                         1,000 m to Low Road. 100 leaflets, on your left.
         4. [ ] DELIVER  Turn left and go east along Low Road, north side, for 1,000 m
                         to its end. 100 leaflets, on your left.
         5.     walk     Turn around and go west along Low Road, north side, for
                         1,000 m to Hill Road.
         6.     walk     Turn right and go north along Hill Road, east side, for
                         1,000 m to Top Road.
         7.     walk     Turn left and go west along Top Road, north side, for 2,000 m
                         to its end.

      DONE: You're back at Surgery (Top Road, north of a).

      """,
  )
}

const long_and_short = """
  junction w -5000 0
  junction m 0 0
  junction e 1000 0
  street "West Road" m w 5000 left 0 right 300
  street "East Road" m e 1000 left 100 right 0
  start Surgery m north
  """

test "only the helper with the long route has a rest" with scenarios {
  expect_plan(
    long_and_short,
    "--leaflets 400 --rest 30",
    team: "helper Ann bag 100\nhelper Cy bag 300\n",
    stdout: """
      LEAFLET PLAN
      It uses 400 of 400 leaflets, on 2 street sides, with 2 of 2 helpers. Of 12.0 km
      on foot, 6.0 km is spent delivering.

      Helper  Leaflets  Bags  Distance        Time
      Ann          100     1    2.0 km      55 min
      Cy           300     1   10.0 km  3 h 55 min

      LEAFLETS TO PUT OUT
         400 at Surgery (north corner of West Road and East Road)

      STREETS COVERED
      Street     Sides  Leaflets
      East Road      1       100
      West Road      1       300
      \u{c}
      HELPER 1 OF 2: Ann
      100 leaflets, 2.0 km, about 55 min

      BAG 1 OF 1: Take 100 leaflets at Surgery (north corner of West Road and East
                  Road).
         1. [ ] DELIVER  From here, go east along East Road, north side, for 1,000 m
                         to its end. 100 leaflets, on your left.
         2.     walk     Turn around and go west along East Road, north side, for
                         1,000 m to West Road.

      DONE: You're back at Surgery (north corner of West Road and East Road).
      \u{c}
      HELPER 2 OF 2: Cy
      300 leaflets, 10.0 km, about 3 h 55 min

      BAG 1 OF 1: Take 300 leaflets at Surgery (north corner of West Road and East
                  Road).
         1. [ ] DELIVER  From here, go west along West Road, north side, for 5,000 m
                         to its end. 300 leaflets, on your right.
         2.     REST     Stop here for 30 min.
         3.     walk     Turn around and go east along West Road, north side, for
                         5,000 m to East Road.

      DONE: You're back at Surgery (north corner of West Road and East Road).

      """,
  )
}

test "a rest is from 1 to 120 minutes" with scenarios {
  with_tool(() => {
    map = long_lane.replace("4620", "4621")
    for rest in ["0", "121", "-5", "7.5", "20m", "long", ""] {
      run = run_command("- --leaflets 250 --rest {rest}", input: map)
      expect run.exit_code == 2 and run.stdout == "" and run.stderr.contains("--rest")
    }

    for rest in [1, 120] {
      run = run_command("- --leaflets 250 --rest {rest}", input: map)
      expect run.stdout.contains("\n   2.     REST     Stop here for {rest} min.\n")
    }
  })
}

test "a rest has to fit in a helper's limit" with scenarios {
  with_tool(() => {
    write_file("team", "helper Ann minutes 190 bag 250\n")
    command = "- --leaflets 250 {each("--minutes 190", "--team team")}"
    map = long_lane.replace("4620", "4621")
    expect run_command("{command} --rest 9", input: map).stdout.contains("about 3 h 10 min")

    run = run_command("{command} --rest 10", input: map)
    expect run.exit_code == 1 and run.stderr.starts_with("LEFT OUT: Nobody has time for them.")
    expect run_command("{command} --rest 120", input: long_lane).stdout.contains("about 3 h 00 min")
  })
}

const road_and_yard = """
  junction a 0 0
  junction b 4720 0
  junction c 4780 0
  street "Long Road" a b 4720 left 240 right 0
  street "The Yard" b c 60 left 10 right 0
  start Surgery a north
  """

test "a side is listed for time if there's no room for the rest that it would bring on"
    with scenarios {
  expect_plan(road_and_yard, "--leaflets 250 --minutes 204 --rest 20", stdout: """
    LEAFLET PLAN
    It uses 240 of 250 leaflets, on 1 street side, with 1 of 1 helper. Of 9.5 km on
    foot, 4.8 km is spent delivering.

    Helper  Leaflets  Bags  Distance        Time
         1       240     1    9.5 km  3 h 00 min

    LEAFLETS TO PUT OUT
       240 at Surgery (Long Road, north of a)

    STREETS COVERED
    Street     Sides  Leaflets
    Long Road      1       240

    LEFT OUT: Nobody has time for them. Add helpers, or give them longer.
    Street    Sides  Leaflets
    The Yard      1        10
    \u{c}
    HELPER 1 OF 1
    240 leaflets, 9.5 km, about 3 h 00 min

    BAG 1 OF 1: Take 240 leaflets at Surgery (Long Road, north of a).
       1. [ ] DELIVER  From here, go east along Long Road, north side, for 4,720 m
                       to The Yard. 240 leaflets, on your left.
       2.     walk     Turn around and go west along Long Road, north side, for
                       4,720 m to its end.

    DONE: You're back at Surgery (Long Road, north of a).

    """)
}

const box_halfway = """
  junction a 0 0
  junction b 2000 0
  junction c 4000 0
  street "Long Road" a b 2000 left 200 right 0
  street "Long Road" b c 2000 left 180 right 0
  start Surgery a north
  refill Bakery b north
  """

test "a rest at the end of a bag is printed before the refill" with scenarios {
  expect_plan(box_halfway, "--leaflets 380 --bag 200 --rest 15", stdout: """
    LEAFLET PLAN
    It uses 380 of 380 leaflets, on 2 street sides, with 1 of 1 helper. Of 8.0 km on
    foot, 4.0 km is spent delivering.

    Helper  Leaflets  Bags  Distance        Time
         1       380     2    8.0 km  3 h 35 min

    LEAFLETS TO PUT OUT
       200 at Surgery (Long Road, north of a)
       180 at Bakery (Long Road, north of b)

    STREETS COVERED
    Street     Sides  Leaflets
    Long Road      2       380
    \u{c}
    HELPER 1 OF 1
    380 leaflets, 8.0 km, about 3 h 35 min

    BAG 1 OF 2: Take 200 leaflets at Surgery (Long Road, north of a).
       1. [ ] DELIVER  From here, go east along Long Road, north side, for 2,000 m
                       to b. 200 leaflets, on your left.
       2.     REST     Stop here for 15 min.

    BAG 2 OF 2: Take 180 leaflets at Bakery (Long Road, north of b).
       3. [ ] DELIVER  From here, go east along Long Road, north side, for 2,000 m
                       to its end. 180 leaflets, on your left.
       4.     walk     Turn around and go west along Long Road, north side, for
                       4,000 m to its end.

    DONE: You're back at Surgery (Long Road, north of a).

    """)
}

// What's printed, apart from the times, the rests and the numbers of the steps.
fn directions_in(printed: Str) -> List<Text> {
  printed.lines()
    .filter(line => not line.ends_with(" min") and not line.contains("REST"))
    .map(line => copy line.trim_start().trim_chars(ascii_set("0123456789")))
}

test "--rest gives each of the dentist's helpers a rest, and changes no route" with scenarios {
  set_time_limit(120s)
  with_tool(() => {
    write_file("millbrook", towns.millbrook_file)
    usual = run_command("millbrook --leaflets 3000 --helpers 4").stdout
    rested = run_command("millbrook --leaflets 3000 --helpers 4 --rest 20").stdout
    expect directions_in(rested) == directions_in(usual)

    pages = pages_of(rested)
    for index, time in ["4 h 35 min", "4 h 45 min", "4 h 45 min", "4 h 50 min"] {
      expect pages[0].lines()[5 + index].ends_with(time)
      expect pages[1 + index].lines()[1].ends_with("about {time}")
      expect pages[1 + index].count("REST     Stop here for 20 min.") == 1
    }
  })
}
