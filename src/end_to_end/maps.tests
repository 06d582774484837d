// Which maps are accepted, and how they're read.

import server/scenarios
import ../main { expect_mistake, expect_plan }
import ./small_maps { one_close }

const canal_bridge = """
  junction w 0 0
  junction e 300 0
  junction a 100 100
  junction b 100 -100
  junction c 200 100
  junction d 200 -100
  street "High Street" w e 300 left 0 right 0 busy bridge
  street "Canal Walk" a b 200 left 0 right 0
  street "Ash Road" a c 100 left 0 right 0
  street "Mill Lane" c d 200 left 20 right 20
  start Surgery c south-west
  """

test "a bridge over one street doesn't hide a forgotten junction with another" with scenarios {
  clash = "runs into High Street, and one of them is busy."
  unnamed = "A bridge that passes more than one block has to name their streets."
  advice = "Give the two a junction, or end this line with all the streets that it passes over or "
    + `under, as in: bridge "High Street"`

  // With two clashes and no names, High Street's bridge excuses neither.
  expect_mistake(canal_bridge, 8, "Canal Walk {clash} {unnamed} {advice}")

  both_bridges = canal_bridge.replace("200 left 0 right 0", "200 left 0 right 0 bridge")
  expect_mistake(both_bridges, 10, "Mill Lane {clash} {unnamed} {advice}")

  named = canal_bridge.replace("bridge", `bridge "Canal Walk"`)
  expect_mistake(named, 10, "Mill Lane {clash} {advice}")
}

test "a bridge may pass over all the streets that it names" with scenarios {
  expect_plan(
    canal_bridge.replace("bridge", `bridge "Canal Walk" "Mill Lane"`),
    "--leaflets 40",
    stdout: """
      LEAFLET PLAN
      It uses 40 of 40 leaflets, on 2 street sides, with 1 of 1 helper. Of 0.5 km on
      foot, 0.4 km is spent delivering.

      Helper  Leaflets  Bags  Distance    Time
           1        40     1    0.5 km  20 min

      LEAFLETS TO PUT OUT
          40 at Surgery (south-west corner of Ash Road and Mill Lane)

      STREETS COVERED
      Street     Sides  Leaflets
      Mill Lane      2        40
      \u{c}
      HELPER 1 OF 1
      40 leaflets, 0.5 km, about 20 min

      BAG 1 OF 1: Take 40 leaflets at Surgery (south-west corner of Ash Road and Mill
                  Lane).
         1. [ ] DELIVER  From here, go south along Mill Lane, west side, for 200 m to
                         its end. 20 leaflets, on your right.
         2.     walk     Turn left and cross Mill Lane to its east side.
         3. [ ] DELIVER  Turn left and go north along Mill Lane, east side, for 200 m
                         to Ash Road. 20 leaflets, on your right.
         4.     walk     Turn around and cross Ash Road to its south side.

      DONE: You're back at Surgery (south-west corner of Ash Road and Mill Lane).

      """,
  )
}

const unfinished_road = """
  junction w 0 0
  junction m 100 0
  junction e 200 0
  junction n 100 100
  junction ne 220 100
  junction se 220 -100
  street "High Street" w m 100 left 0 right 0 busy
  street "High Street" m e 100 left 0 right 0 busy
  street "Elm Road" m n 100 left 0 right 0
  street "Ash Road" n ne 120 left 0 right 0
  street "Mill Lane" ne se 200 left 20 right 20
  start Surgery m north-east
  """

test "nobody is led around the drawn end of a busy road" with scenarios {
  expect_mistake(
    unfinished_road.replace("right 20", each("right 20", `right 20 bridge "High Street"`)),
    8,
    `High Street is busy, and stops at "e" with Mill Lane at most 20 m ahead. If it goes on, draw `
      + "it past Mill Lane, with a junction or a bridge. If it really ends, make its last few "
      + "metres a block that isn't busy",
  )
}

test "a street that's 21 m beyond the end of a busy road is believed" with scenarios {
  expect_plan(
    unfinished_road.replace("220", "221").replace("120", "121"),
    "--leaflets 40",
    stdout: """
      LEAFLET PLAN
      It uses 40 of 40 leaflets, on 2 street sides, with 1 of 1 helper. Of 0.9 km on
      foot, 0.4 km is spent delivering.

      Helper  Leaflets  Bags  Distance    Time
           1        40     1    0.9 km  25 min

      LEAFLETS TO PUT OUT
          40 at Surgery (north-east corner of High Street and Elm Road)

      STREETS COVERED
      Street     Sides  Leaflets
      Mill Lane      2        40
      \u{c}
      HELPER 1 OF 1
      40 leaflets, 0.9 km, about 25 min

      BAG 1 OF 1: Take 40 leaflets at Surgery (north-east corner of High Street and
                  Elm Road).
         1.     walk     From here, go north along Elm Road, east side, for 100 m to
                         Ash Road.
         2.     walk     Turn right and go east along Ash Road, south side, for 121 m
                         to Mill Lane.
         3. [ ] DELIVER  Turn right and go south along Mill Lane, west side, for 200 m
                         to its end. 20 leaflets, on your right.
         4.     walk     Turn left and cross Mill Lane to its east side.
         5. [ ] DELIVER  Turn left and go north along Mill Lane, east side, for 200 m
                         to Ash Road. 20 leaflets, on your right.
         6.     walk     Turn around and cross Ash Road to its south side.
         7.     walk     Turn right and go west along Ash Road, south side, for 121 m
                         to Elm Road.
         8.     walk     Turn left and go south along Elm Road, east side, for 100 m
                         to High Street.

      DONE: You're back at Surgery (north-east corner of High Street and Elm Road).

      """,
  )
}

const short_close = """
  junction gate 0 0
  junction head 0 150
  street "Elm Close" gate head 74 left 10 right 10
  start Surgery gate west
  """

test "a length that's less than half the straight line is refused" with scenarios {
  expect_mistake(
    short_close,
    3,
    `74 m is less than half the straight line from "gate" to "head", which is about 150 m. `
      + "Correct the length, or the positions of the junctions",
  )
}

test "a length of half the straight line is accepted, as are apostrophes in quotes" with scenarios {
  expect_plan(
    short_close.replace("Elm", "O'Brien's").replace("74", "75") + "  # it's exactly half",
    "--leaflets 20",
    stdout: """
      LEAFLET PLAN
      It uses 20 of 20 leaflets, on 2 street sides, with 1 of 1 helper. Of 0.2 km on
      foot, 0.2 km is spent delivering.

      Helper  Leaflets  Bags  Distance    Time
           1        20     1    0.2 km  10 min

      LEAFLETS TO PUT OUT
          20 at Surgery (O'Brien's Close, west of gate)

      STREETS COVERED
      Street           Sides  Leaflets
      O'Brien's Close      2        20
      \u{c}
      HELPER 1 OF 1
      20 leaflets, 0.2 km, about 10 min

      BAG 1 OF 1: Take 20 leaflets at Surgery (O'Brien's Close, west of gate).
         1. [ ] DELIVER  From here, go north along O'Brien's Close, west side, for
                         75 m to its end. 10 leaflets, on your left.
         2.     walk     Turn right and cross O'Brien's Close to its east side.
         3. [ ] DELIVER  Turn right and go south along O'Brien's Close, east side, for
                         75 m to its end. 10 leaflets, on your left.
         4.     walk     Turn right and cross O'Brien's Close to its west side.

      DONE: You're back at Surgery (O'Brien's Close, west of gate).

      """,
  )
}

test "a name that would lose letters is refused" with scenarios {
  name = each("O'Brien's", `A\B`, "'Elm Close'")
  expect_mistake(
    short_close.replace(`"Elm Close"`, name).replace("74", "150"),
    3,
    "put a name that has an apostrophe or a backslash in double quotes. Single quotes won't do",
  )
}

test "an open quote gets no advice about apostrophes" with scenarios {
  expect_mistake(`street "High Street a b 100 left 10 right 0`, 1, "a double quote isn't closed")
  expect_mistake(one_close.replace(`"Elm Close"`, `"High Street`), 3, "a double quote isn't closed")
}

const backslashes = """
  junction a 0 0
  junction b 100 0
  street "A\\$B\\`C\\\\D" a b 100 left 10 right 0
  start Surgery a north
  """

test "a quoted name keeps a backslash before a dollar or a backtick" with scenarios {
  expect_plan(backslashes, "--leaflets 10", stdout: """
    LEAFLET PLAN
    It uses 10 of 10 leaflets, on 1 street side, with 1 of 1 helper. Of 0.2 km on
    foot, 0.1 km is spent delivering.

    Helper  Leaflets  Bags  Distance    Time
         1        10     1    0.2 km  10 min

    LEAFLETS TO PUT OUT
        10 at Surgery (A\\$B\\`C\\D, north of a)

    STREETS COVERED
    Street     Sides  Leaflets
    A\\$B\\`C\\D      1        10
    \u{c}
    HELPER 1 OF 1
    10 leaflets, 0.2 km, about 10 min

    BAG 1 OF 1: Take 10 leaflets at Surgery (A\\$B\\`C\\D, north of a).
       1. [ ] DELIVER  From here, go east along A\\$B\\`C\\D, north side, for 100 m to
                       its end. 10 leaflets, on your left.
       2.     walk     Turn around and go west along A\\$B\\`C\\D, north side, for
                       100 m to its end.

    DONE: You're back at Surgery (A\\$B\\`C\\D, north of a).

    """)
}

const no_crossing = """
  junction a 0 0
  junction b 100 0
  street "High Street" a b 100 left 12 right 25 no-ads 5 busy
  start Surgery a north
  """

test "the far side of a busy road with no crossing is listed as having no safe walk"
    with scenarios {
  expect_plan(no_crossing, "--leaflets 100", stdout: """
    LEAFLET PLAN
    It uses 12 of 100 leaflets, on 1 street side, with 1 of 1 helper. Of 0.2 km on
    foot, 0.1 km is spent delivering.

    Helper  Leaflets  Bags  Distance    Time
         1        12     1    0.2 km  10 min

    LEAFLETS TO PUT OUT
        12 at Surgery (High Street, north of a)

    STREETS COVERED
    Street       Sides  Leaflets
    High Street      1        12

    LEFT OUT: There's no safe walk from the start. Is a crossing missing from the
              map?
    Street       Sides  Leaflets
    High Street      1        20
    \u{c}
    HELPER 1 OF 1
    12 leaflets, 0.2 km, about 10 min

    BAG 1 OF 1: Take 12 leaflets at Surgery (High Street, north of a).
       1. [ ] DELIVER  From here, go east along High Street, north side, for 100 m
                       to its end. 12 leaflets, on your left.
       2.     walk     Turn around and go west along High Street, north side, for
                       100 m to its end.

    DONE: You're back at Surgery (High Street, north of a).

    """)
}

const saved_elsewhere = "\u{feff}# Saved on another computer\r\n"
  + "start Surgery a north\r\n\r\n"
  + "street \"Elm Close\" a b 100 left 10 right 0  # it's short\r\n"
  + "junction b 100 0\r\njunction a 0 0\r\n"

test "a map may have a byte order mark, CR LF and its lines in any order" with scenarios {
  expect_plan(saved_elsewhere, "--leaflets 10", stdout: """
    LEAFLET PLAN
    It uses 10 of 10 leaflets, on 1 street side, with 1 of 1 helper. Of 0.2 km on
    foot, 0.1 km is spent delivering.

    Helper  Leaflets  Bags  Distance    Time
         1        10     1    0.2 km  10 min

    LEAFLETS TO PUT OUT
        10 at Surgery (Elm Close, north of a)

    STREETS COVERED
    Street     Sides  Leaflets
    Elm Close      1        10
    \u{c}
    HELPER 1 OF 1
    10 leaflets, 0.2 km, about 10 min

    BAG 1 OF 1: Take 10 leaflets at Surgery (Elm Close, north of a).
       1. [ ] DELIVER  From here, go east along Elm Close, north side, for 100 m to
                       its end. 10 leaflets, on your left.
       2.     walk     Turn around and go west along Elm Close, north side, for
                       100 m to its end.

    DONE: You're back at Surgery (Elm Close, north of a).

    """)
}
