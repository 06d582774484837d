import random
import server/scenarios { CommandResult, run_command, write_file }
import ./audit
import ./towns { worths }
import ./walker { Walker }

const close = """
  junction gate 0 0
  junction head 0 120
  street "Elm Close" gate head 120 left 12 no-ads 2 right 9
  start Surgery gate west
  """

fn with_tool(scene: fn()) {
  files: [(Str, [u8])] = [
    ("close", close),
    ("bad", "junction a 0 0\nstreet Elm a"),
    ("latin", [0xe9]),
  ]
  scenarios.run(main, autostart: false, files: files, scene)
}

test "a sheet says where to deliver, where to walk and when to refill" with scenarios {
  with_tool(() => {
    run = run_command("close --leaflets 10")
    expect run.exit_code == 0 and run.stderr == ""
    pages = run.stdout.split_text(page_break).list()
    expect pages.size == 2 and pages[0].starts_with("LEAFLET PLAN\n")
    expect pages[1] == """
      HELPER 1 OF 1
      10 leaflets, 0.3 km, about 10 min

      BAG 1 OF 1: Take 10 leaflets at Surgery (Elm Close, west of gate).
         1. [ ] DELIVER  From here, go north along Elm Close, west side, for 120 m to
                         its end. 10 leaflets, on your left. Skip 2 no-ads mailboxes.
         2.     walk     Turn around and go south along Elm Close, west side, for
                         120 m to its end.

      DONE: You're back at Surgery (Elm Close, west of gate).

      """

    expect run_command("close --leaflets 19 --bag 10").stdout.contains("BAG 2 OF 2")
    expect run_command("- --leaflets 19", input: close) == run_command("close --leaflets 19")
  })
}

test "each sheet begins a new page" with scenarios {
  with_tool(() => {
    expect run_command("close --leaflets 19 --helpers 2").stdout.contains("\u{c}\nHELPER 2 OF 2\n")
  })
}

test "a mistake prints no sheets, and has an exit code" with scenarios {
  with_tool(() => {
    expect run_command("none --leaflets 9")
      == CommandResult { exit_code: 2, stderr: "leaflets: none: no such file or folder\n" }
    expect run_command("latin --leaflets 9")
      == CommandResult { exit_code: 1, stderr: "leaflets: the map isn't UTF-8 text\n" }
    expect run_command("- --leaflets 9", input: "") == CommandResult {
      exit_code: 1,
      stderr: "leaflets: there's no start. Add a line: start NAME JUNCTION CORNER\n",
    }

    expect run_command("close --leaflets 8") == CommandResult {
      exit_code: 1,
      stderr: "leaflets: no street side can be covered with these --leaflets, --bag and --worth\n",
    }

    expect run_command("close --leaflets 99 --bag 8").stderr.contains("more than a bag")
    bad = run_command("bad --leaflets 9")
    expect bad.exit_code == 1 and bad.stdout == ""
    expect bad.stderr.starts_with("leaflets: line 2 of the map: expected: street NAME")
    for options in [
      "",
      "--leaflets 0",
      "--leaflets 9 --bag 0",
      "--leaflets 9 --helpers -1",
      "--leaflets 9 --minutes 0",
    ] {
      expect run_command("close {options}").exit_code == 2
    }
  })
}

// `team` is the text of a file for `--team`.
fn expect_plan(map: Str, options: Str, stdout: Str, team: Str? = none) {
  with_tool(() => {
    var command = "- {options}"
    if team is some(text) {
      write_file("team", text)
      command.add(" --team team")
    }

    expect run_command(command, input: map) == CommandResult { exit_code: 0, stdout }
  })
}

const even_close = """
  junction gate 0 0
  junction head 0 100
  street "Elm Close" gate head 100 left 10 right 10
  start Surgery gate west
  """

test "a side that's exactly --worth times its leaflets long is covered" with scenarios {
  expect_plan(
    even_close,
    "--leaflets 20 --worth 10",
    """
      LEAFLET PLAN
      It uses 20 of 20 leaflets, on 2 street sides, with 1 of 1 helper. Of 0.3 km on
      foot, 0.2 km is spent delivering.

      Helper  Leaflets  Bags  Distance    Time
           1        20     1    0.3 km  10 min

      LEAFLETS TO PUT OUT
          20 at Surgery (Elm Close, west of gate)

      STREETS COVERED
      Street     Sides  Leaflets
      Elm Close      2        20
      \u{c}
      HELPER 1 OF 1
      20 leaflets, 0.3 km, about 10 min

      BAG 1 OF 1: Take 20 leaflets at Surgery (Elm Close, west of gate).
         1. [ ] DELIVER  From here, go north along Elm Close, west side, for 100 m to
                         its end. 10 leaflets, on your left.
         2.     walk     Turn right and cross Elm Close to its east side.
         3. [ ] DELIVER  Turn right and go south along Elm Close, east side, for 100 m
                         to its end. 10 leaflets, on your left.
         4.     walk     Turn right and cross Elm Close to its west side.

      DONE: You're back at Surgery (Elm Close, west of gate).

      """,
  )
}

test "a side that's longer than --worth times its leaflets is left out" with scenarios {
  with_tool(() => {
    run = run_command("- --leaflets 20 --worth 9", input: even_close)
    expect run.exit_code == 1 and run.stdout == ""
    expect run.stderr.starts_with("LEFT OUT: The mailboxes are too far apart.")
  })
}

const square = """
  junction a 0 0
  junction b 100 0
  junction c 100 100
  junction d 0 100
  street "Ash Road" a b 100 left 20 right 2
  street "Beech Road" b c 100 left 20 right 2
  street "Cedar Road" c d 100 left 20 right 2
  street "Dale Road" d a 100 left 20 right 2
  start Surgery a north-east
  """

test "a low --worth leaves out the thin sides, and keeps the good ones" with scenarios {
  expect_plan(
    square,
    "--leaflets 100 --worth 8",
    """
      LEAFLET PLAN
      It uses 80 of 100 leaflets, on 4 street sides, with 1 of 1 helper. Of 0.4 km on
      foot, 0.4 km is spent delivering.

      Helper  Leaflets  Bags  Distance    Time
           1        80     1    0.4 km  30 min

      LEAFLETS TO PUT OUT
          80 at Surgery (north-east corner of Ash Road and Dale Road)

      STREETS COVERED
      Street      Sides  Leaflets
      Ash Road        1        20
      Beech Road      1        20
      Cedar Road      1        20
      Dale Road       1        20

      LEFT OUT: The mailboxes are too far apart. Raise --worth to consider them.
      Street      Sides  Leaflets
      Ash Road        1         2
      Beech Road      1         2
      Cedar Road      1         2
      Dale Road       1         2
      \u{c}
      HELPER 1 OF 1
      80 leaflets, 0.4 km, about 30 min

      BAG 1 OF 1: Take 80 leaflets at Surgery (north-east corner of Ash Road and Dale
                  Road).
         1. [ ] DELIVER  From here, go east along Ash Road, north side, for 100 m to
                         Beech Road. 20 leaflets, on your left.
         2. [ ] DELIVER  Turn left and go north along Beech Road, west side, for 100 m
                         to Cedar Road. 20 leaflets, on your left.
         3. [ ] DELIVER  Turn left and go west along Cedar Road, south side, for 100 m
                         to Dale Road. 20 leaflets, on your left.
         4. [ ] DELIVER  Turn left and go south along Dale Road, east side, for 100 m
                         to Ash Road. 20 leaflets, on your left.

      DONE: You're back at Surgery (north-east corner of Ash Road and Dale Road).

      """,
  )
}

const over_the_road = """
  junction a 0 0
  junction b 100 0
  street "High Street" a b 100 left 0 right 10 busy
  crossing a toward b
  start Surgery a north
  """

test "a side that's just over a safe crossing is covered" with scenarios {
  expect_plan(
    over_the_road,
    "--leaflets 10 --worth 10",
    """
      LEAFLET PLAN
      It uses 10 of 10 leaflets, on 1 street side, with 1 of 1 helper. Of 0.3 km on
      foot, 0.1 km is spent delivering.

      Helper  Leaflets  Bags  Distance    Time
           1        10     1    0.3 km  10 min

      LEAFLETS TO PUT OUT
          10 at Surgery (High Street, north of a)

      STREETS COVERED
      Street       Sides  Leaflets
      High Street      1        10
      \u{c}
      HELPER 1 OF 1
      10 leaflets, 0.3 km, about 10 min

      BAG 1 OF 1: Take 10 leaflets at Surgery (High Street, north of a).
         1. (!) CROSS    From here, cross High Street at the safe crossing, to its
                         south side.
         2. [ ] DELIVER  Turn left and go east along High Street, south side, for
                         100 m to its end. 10 leaflets, on your right.
         3.     walk     Turn around and go west along High Street, south side, for
                         100 m to its end.
         4. (!) CROSS    Turn right and cross High Street at the safe crossing, to its
                         north side.

      DONE: You're back at Surgery (High Street, north of a).

      """,
  )
}

const one_taker = """
  junction gate 0 0
  junction head 0 100
  street "Elm Close" gate head 100 left 3 no-ads 2 right 0
  start Surgery gate west
  """

test "a side by the start is covered, though the helper has to walk back along it" with scenarios {
  expect_plan(
    one_taker,
    "--leaflets 10",
    """
      LEAFLET PLAN
      It uses 1 of 10 leaflets, on 1 street side, with 1 of 1 helper. Of 0.2 km on
      foot, 0.1 km is spent delivering.

      Helper  Leaflets  Bags  Distance   Time
           1         1     1    0.2 km  5 min

      LEAFLETS TO PUT OUT
           1 at Surgery (Elm Close, west of gate)

      STREETS COVERED
      Street     Sides  Leaflets
      Elm Close      1         1
      \u{c}
      HELPER 1 OF 1
      1 leaflet, 0.2 km, about 5 min

      BAG 1 OF 1: Take 1 leaflet at Surgery (Elm Close, west of gate).
         1. [ ] DELIVER  From here, go north along Elm Close, west side, for 100 m to
                         its end. 1 leaflet, on your left. Skip 2 no-ads mailboxes.
         2.     walk     Turn around and go south along Elm Close, west side, for
                         100 m to its end.

      DONE: You're back at Surgery (Elm Close, west of gate).

      """,
  )
}

const far_yard = """
  junction gate 0 0
  junction head 0 100
  street "Elm Close" gate head 100 left 10 right 10
  start Surgery gate west
  junction gap 0 2100
  junction yard 50 2100
  street "Farm Lane" head gap 2000 left 1 right 0
  street "The Yard" gap yard 50 left 5 right 0
  """

test "a side that isn't worth the walk is listed, after the other reasons" with scenarios {
  expect_plan(
    far_yard,
    "--leaflets 25",
    """
      LEAFLET PLAN
      It uses 20 of 25 leaflets, on 2 street sides, with 1 of 1 helper. Of 0.3 km on
      foot, 0.2 km is spent delivering.

      Helper  Leaflets  Bags  Distance    Time
           1        20     1    0.3 km  10 min

      LEAFLETS TO PUT OUT
          20 at Surgery (Elm Close, west of gate)

      STREETS COVERED
      Street     Sides  Leaflets
      Elm Close      2        20

      LEFT OUT: The mailboxes are too far apart. Raise --worth to consider them.
      Street     Sides  Leaflets
      Farm Lane      1         1

      LEFT OUT: The walk to reach them is too long. Raise --worth to consider them.
      Street    Sides  Leaflets
      The Yard      1         5
      \u{c}
      HELPER 1 OF 1
      20 leaflets, 0.3 km, about 10 min

      BAG 1 OF 1: Take 20 leaflets at Surgery (Elm Close, west of gate).
         1. [ ] DELIVER  From here, go north along Elm Close, west side, for 100 m to
                         Farm Lane. 10 leaflets, on your left.
         2.     walk     Turn right and cross Elm Close to its east side.
         3. [ ] DELIVER  Turn right and go south along Elm Close, east side, for 100 m
                         to its end. 10 leaflets, on your left.
         4.     walk     Turn right and cross Elm Close to its west side.

      DONE: You're back at Surgery (Elm Close, west of gate).

      """,
  )
}

test "a distant side isn't listed if it needs more leaflets than are left over" with scenarios {
  expect_plan(
    far_yard,
    "--leaflets 24",
    """
      LEAFLET PLAN
      It uses 20 of 24 leaflets, on 2 street sides, with 1 of 1 helper. Of 0.3 km on
      foot, 0.2 km is spent delivering.

      Helper  Leaflets  Bags  Distance    Time
           1        20     1    0.3 km  10 min

      LEAFLETS TO PUT OUT
          20 at Surgery (Elm Close, west of gate)

      STREETS COVERED
      Street     Sides  Leaflets
      Elm Close      2        20

      LEFT OUT: The mailboxes are too far apart. Raise --worth to consider them.
      Street     Sides  Leaflets
      Farm Lane      1         1
      \u{c}
      HELPER 1 OF 1
      20 leaflets, 0.3 km, about 10 min

      BAG 1 OF 1: Take 20 leaflets at Surgery (Elm Close, west of gate).
         1. [ ] DELIVER  From here, go north along Elm Close, west side, for 100 m to
                         Farm Lane. 10 leaflets, on your left.
         2.     walk     Turn right and cross Elm Close to its east side.
         3. [ ] DELIVER  Turn right and go south along Elm Close, east side, for 100 m
                         to its end. 10 leaflets, on your left.
         4.     walk     Turn right and cross Elm Close to its west side.

      DONE: You're back at Surgery (Elm Close, west of gate).

      """,
  )
}

const lone_yard = """
  junction gate 0 0
  junction head 0 100
  street "Elm Close" gate head 100 left 0 right 0
  start Surgery gate west
  junction gap 0 2100
  junction yard 50 2100
  street "Farm Lane" head gap 2000 left 0 right 0
  street "The Yard" gap yard 50 left 5 right 0
  """

test "a distant side is listed on standard error when nothing can be covered" with scenarios {
  with_tool(() => {
    run = run_command("- --leaflets 25", input: lone_yard)
    expect run.exit_code == 1 and run.stdout == ""
    expect run.stderr.starts_with("""
      LEFT OUT: The walk to reach them is too long. Raise --worth to consider them.
      Street    Sides  Leaflets
      The Yard      1         5

      """)
  })
}

const two_hamlets = """
  junction a 0 0
  junction b 1000 0
  junction c 1200 0
  junction d 1400 0
  junction e 1900 0
  junction f 2100 0
  street Lane a b 1000 left 0 right 0
  street Green b c 200 left 10 right 0
  street Green c d 200 left 10 right 0
  street Lane d e 500 left 0 right 0
  street Mill e f 200 left 36 right 0
  start Surgery a north
  """

test "hamlets along one road are covered if they pay together" with scenarios {
  expect_plan(
    two_hamlets,
    "--leaflets 300 {each("", "--worth 76")}",
    """
      LEAFLET PLAN
      It uses 56 of 300 leaflets, on 3 street sides, with 1 of 1 helper. Of 4.2 km on
      foot, 0.6 km is spent delivering.

      Helper  Leaflets  Bags  Distance        Time
           1        56     1    4.2 km  1 h 10 min

      LEAFLETS TO PUT OUT
          56 at Surgery (Lane, north of a)

      STREETS COVERED
      Street  Sides  Leaflets
      Green       2        20
      Mill        1        36
      \u{c}
      HELPER 1 OF 1
      56 leaflets, 4.2 km, about 1 h 10 min

      BAG 1 OF 1: Take 56 leaflets at Surgery (Lane, north of a).
         1.     walk     From here, go east along Lane, north side, for 1,000 m to
                         Green.
         2. [ ] DELIVER  Keep straight on and go east along Green, north side, for
                         400 m to Lane. 20 leaflets, on your left.
         3.     walk     Keep straight on and go east along Lane, north side, for
                         500 m to Mill.
         4. [ ] DELIVER  Keep straight on and go east along Mill, north side, for
                         200 m to its end. 36 leaflets, on your left.
         5.     walk     Turn around and go west along Mill, north side, for 200 m to
                         Lane.
         6.     walk     Keep straight on and go west along Lane, north side, for
                         500 m to Green.
         7.     walk     Keep straight on and go west along Green, north side, for
                         400 m to Lane.
         8.     walk     Keep straight on and go west along Lane, north side, for
                         1,000 m to its end.

      DONE: You're back at Surgery (Lane, north of a).

      """,
  )
}

// The 56 leaflets are worth 4,256 m, and the walk is 4,200 m, and 20 for crossing over.
test "hamlets with houses on both sides are covered if they pay together" with scenarios {
  map = two_hamlets
    .replace("left 10 right 0", "left 5 right 5")
    .replace("left 36 right 0", "left 18 right 18")
  with_tool(() => {
    run = run_command("- --leaflets 300 --worth 76", input: map)
    expect run.stdout.contains("It uses 56 of 300 leaflets")
  })
}

fn expect_mistake(map: Str, line: Int, message: Str) {
  stderr = "leaflets: line {line} of the map: {message}\n"
  with_tool(() => {
    expect run_command("- --leaflets 40", input: map) == CommandResult { exit_code: 1, stderr }
  })
}

const canal_bridge = """
  junction w 0 0
  junction e 300 0
  junction a 100 100
  junction b 100 -100
  junction c 200 100
  junction d 200 -100
  street "High Street" w e 300 left 0 right 0 busy bridge
  street "Canal Walk" a b 200 left 0 right 0
  street "Ash Road" a c 100 left 0 right 0
  street "Mill Lane" c d 200 left 20 right 20
  start Surgery c south-west
  """

test "a bridge over one street doesn't hide a forgotten junction with another" with scenarios {
  clash = "runs into High Street, and one of them is busy."
  unnamed = "A bridge that passes more than one block has to name their streets."
  advice = "Give the two a junction, or end this line with all the streets that it passes over or "
    + `under, as in: bridge "High Street"`

  // With two clashes and no names, High Street's bridge excuses neither.
  expect_mistake(canal_bridge, 8, "Canal Walk {clash} {unnamed} {advice}")

  both_bridges = canal_bridge.replace("200 left 0 right 0", "200 left 0 right 0 bridge")
  expect_mistake(both_bridges, 10, "Mill Lane {clash} {unnamed} {advice}")

  named = canal_bridge.replace("bridge", `bridge "Canal Walk"`)
  expect_mistake(named, 10, "Mill Lane {clash} {advice}")
}

test "a bridge may pass over all the streets that it names" with scenarios {
  expect_plan(
    canal_bridge.replace("bridge", `bridge "Canal Walk" "Mill Lane"`),
    "--leaflets 40",
    """
      LEAFLET PLAN
      It uses 40 of 40 leaflets, on 2 street sides, with 1 of 1 helper. Of 0.5 km on
      foot, 0.4 km is spent delivering.

      Helper  Leaflets  Bags  Distance    Time
           1        40     1    0.5 km  20 min

      LEAFLETS TO PUT OUT
          40 at Surgery (south-west corner of Ash Road and Mill Lane)

      STREETS COVERED
      Street     Sides  Leaflets
      Mill Lane      2        40
      \u{c}
      HELPER 1 OF 1
      40 leaflets, 0.5 km, about 20 min

      BAG 1 OF 1: Take 40 leaflets at Surgery (south-west corner of Ash Road and Mill
                  Lane).
         1. [ ] DELIVER  From here, go south along Mill Lane, west side, for 200 m to
                         its end. 20 leaflets, on your right.
         2.     walk     Turn left and cross Mill Lane to its east side.
         3. [ ] DELIVER  Turn left and go north along Mill Lane, east side, for 200 m
                         to Ash Road. 20 leaflets, on your right.
         4.     walk     Turn around and cross Ash Road to its south side.

      DONE: You're back at Surgery (south-west corner of Ash Road and Mill Lane).

      """,
  )
}

const unfinished_road = """
  junction w 0 0
  junction m 100 0
  junction e 200 0
  junction n 100 100
  junction ne 220 100
  junction se 220 -100
  street "High Street" w m 100 left 0 right 0 busy
  street "High Street" m e 100 left 0 right 0 busy
  street "Elm Road" m n 100 left 0 right 0
  street "Ash Road" n ne 120 left 0 right 0
  street "Mill Lane" ne se 200 left 20 right 20
  start Surgery m north-east
  """

test "nobody is led around the drawn end of a busy road" with scenarios {
  expect_mistake(
    unfinished_road.replace("right 20", each("right 20", `right 20 bridge "High Street"`)),
    8,
    `High Street is busy, and stops at "e" with Mill Lane at most 20 m ahead. If it goes on, draw `
      + "it past Mill Lane, with a junction or a bridge. If it really ends, make its last few "
      + "metres a block that isn't busy",
  )
}

test "a street that's 21 m beyond the end of a busy road is believed" with scenarios {
  expect_plan(
    unfinished_road.replace("220", "221").replace("120", "121"),
    "--leaflets 40",
    """
      LEAFLET PLAN
      It uses 40 of 40 leaflets, on 2 street sides, with 1 of 1 helper. Of 0.9 km on
      foot, 0.4 km is spent delivering.

      Helper  Leaflets  Bags  Distance    Time
           1        40     1    0.9 km  25 min

      LEAFLETS TO PUT OUT
          40 at Surgery (north-east corner of High Street and Elm Road)

      STREETS COVERED
      Street     Sides  Leaflets
      Mill Lane      2        40
      \u{c}
      HELPER 1 OF 1
      40 leaflets, 0.9 km, about 25 min

      BAG 1 OF 1: Take 40 leaflets at Surgery (north-east corner of High Street and
                  Elm Road).
         1.     walk     From here, go north along Elm Road, east side, for 100 m to
                         Ash Road.
         2.     walk     Turn right and go east along Ash Road, south side, for 121 m
                         to Mill Lane.
         3. [ ] DELIVER  Turn right and go south along Mill Lane, west side, for 200 m
                         to its end. 20 leaflets, on your right.
         4.     walk     Turn left and cross Mill Lane to its east side.
         5. [ ] DELIVER  Turn left and go north along Mill Lane, east side, for 200 m
                         to Ash Road. 20 leaflets, on your right.
         6.     walk     Turn around and cross Ash Road to its south side.
         7.     walk     Turn right and go west along Ash Road, south side, for 121 m
                         to Elm Road.
         8.     walk     Turn left and go south along Elm Road, east side, for 100 m
                         to High Street.

      DONE: You're back at Surgery (north-east corner of High Street and Elm Road).

      """,
  )
}

const short_close = """
  junction gate 0 0
  junction head 0 150
  street "Elm Close" gate head 74 left 10 right 10
  start Surgery gate west
  """

test "a length that's less than half the straight line is refused" with scenarios {
  expect_mistake(
    short_close,
    3,
    `74 m is less than half the straight line from "gate" to "head", which is about 150 m. `
      + "Correct the length, or the positions of the junctions",
  )
}

test "a length of half the straight line is accepted, as are apostrophes in quotes" with scenarios {
  expect_plan(
    short_close.replace("Elm", "O'Brien's").replace("74", "75") + "  # it's exactly half",
    "--leaflets 20",
    """
      LEAFLET PLAN
      It uses 20 of 20 leaflets, on 2 street sides, with 1 of 1 helper. Of 0.2 km on
      foot, 0.2 km is spent delivering.

      Helper  Leaflets  Bags  Distance    Time
           1        20     1    0.2 km  10 min

      LEAFLETS TO PUT OUT
          20 at Surgery (O'Brien's Close, west of gate)

      STREETS COVERED
      Street           Sides  Leaflets
      O'Brien's Close      2        20
      \u{c}
      HELPER 1 OF 1
      20 leaflets, 0.2 km, about 10 min

      BAG 1 OF 1: Take 20 leaflets at Surgery (O'Brien's Close, west of gate).
         1. [ ] DELIVER  From here, go north along O'Brien's Close, west side, for
                         75 m to its end. 10 leaflets, on your left.
         2.     walk     Turn right and cross O'Brien's Close to its east side.
         3. [ ] DELIVER  Turn right and go south along O'Brien's Close, east side, for
                         75 m to its end. 10 leaflets, on your left.
         4.     walk     Turn right and cross O'Brien's Close to its west side.

      DONE: You're back at Surgery (O'Brien's Close, west of gate).

      """,
  )
}

test "a name that would lose letters is refused" with scenarios {
  name = each("O'Brien's", `A\B`, "'Elm Close'")
  expect_mistake(
    short_close.replace(`"Elm Close"`, name).replace("74", "150"),
    3,
    "put a name that has an apostrophe or a backslash in double quotes. Single quotes won't do",
  )
}

test "an open quote gets no advice about apostrophes" with scenarios {
  expect_mistake(`street "High Street a b 100 left 10 right 0`, 1, "a double quote isn't closed")
  expect_mistake(one_close.replace(`"Elm Close"`, `"High Street`), 3, "a double quote isn't closed")
}

const backslashes = """
  junction a 0 0
  junction b 100 0
  street "A\\$B\\`C\\\\D" a b 100 left 10 right 0
  start Surgery a north
  """

test "a quoted name keeps a backslash before a dollar or a backtick" with scenarios {
  expect_plan(
    backslashes,
    "--leaflets 10",
    """
      LEAFLET PLAN
      It uses 10 of 10 leaflets, on 1 street side, with 1 of 1 helper. Of 0.2 km on
      foot, 0.1 km is spent delivering.

      Helper  Leaflets  Bags  Distance    Time
           1        10     1    0.2 km  10 min

      LEAFLETS TO PUT OUT
          10 at Surgery (A\\$B\\`C\\D, north of a)

      STREETS COVERED
      Street     Sides  Leaflets
      A\\$B\\`C\\D      1        10
      \u{c}
      HELPER 1 OF 1
      10 leaflets, 0.2 km, about 10 min

      BAG 1 OF 1: Take 10 leaflets at Surgery (A\\$B\\`C\\D, north of a).
         1. [ ] DELIVER  From here, go east along A\\$B\\`C\\D, north side, for 100 m to
                         its end. 10 leaflets, on your left.
         2.     walk     Turn around and go west along A\\$B\\`C\\D, north side, for
                         100 m to its end.

      DONE: You're back at Surgery (A\\$B\\`C\\D, north of a).

      """,
  )
}

const two_roads = """
  junction w -400 0
  junction m 0 0
  junction e 100 0
  street "West Road" m w 400 left 0 right 72
  street "East Road" m e 100 left 10 right 0
  start Surgery m north
  """

test "a printed time may equal --minutes" with scenarios {
  expect_plan(
    two_roads.replace("72", "60"),
    "--leaflets 100 --minutes 35",
    """
      LEAFLET PLAN
      It uses 70 of 100 leaflets, on 2 street sides, with 1 of 1 helper. Of 1.0 km on
      foot, 0.5 km is spent delivering.

      Helper  Leaflets  Bags  Distance    Time
           1        70     1    1.0 km  35 min

      LEAFLETS TO PUT OUT
          70 at Surgery (north corner of West Road and East Road)

      STREETS COVERED
      Street     Sides  Leaflets
      East Road      1        10
      West Road      1        60
      \u{c}
      HELPER 1 OF 1
      70 leaflets, 1.0 km, about 35 min

      BAG 1 OF 1: Take 70 leaflets at Surgery (north corner of West Road and East
                  Road).
         1. [ ] DELIVER  From here, go east along East Road, north side, for 100 m to
                         its end. 10 leaflets, on your left.
         2.     walk     Turn around and go west along East Road, north side, for
                         100 m to West Road.
         3. [ ] DELIVER  Keep straight on and go west along West Road, north side, for
                         400 m to its end. 60 leaflets, on your right.
         4.     walk     Turn around and go east along West Road, north side, for
                         400 m to East Road.

      DONE: You're back at Surgery (north corner of West Road and East Road).

      """,
  )
}

test "32 minutes' work doesn't fit in 34, so the thinner side is left out" with scenarios {
  expect_plan(
    two_roads.replace("72", "60"),
    "--leaflets 90 --minutes 34",
    """
      LEAFLET PLAN
      It uses 60 of 90 leaflets, on 1 street side, with 1 of 1 helper. Of 0.8 km on
      foot, 0.4 km is spent delivering.

      Helper  Leaflets  Bags  Distance    Time
           1        60     1    0.8 km  30 min

      LEAFLETS TO PUT OUT
          60 at Surgery (north corner of West Road and East Road)

      STREETS COVERED
      Street     Sides  Leaflets
      West Road      1        60

      LEFT OUT: Nobody has time for them. Add helpers, or give them longer.
      Street     Sides  Leaflets
      East Road      1        10
      \u{c}
      HELPER 1 OF 1
      60 leaflets, 0.8 km, about 30 min

      BAG 1 OF 1: Take 60 leaflets at Surgery (north corner of West Road and East
                  Road).
         1. [ ] DELIVER  From here, go west along West Road, north side, for 400 m to
                         its end. 60 leaflets, on your right.
         2.     walk     Turn around and go east along West Road, north side, for
                         400 m to East Road.

      DONE: You're back at Surgery (north corner of West Road and East Road).

      """,
  )
}

test "if nobody has time for anything, that goes to standard error" with scenarios {
  with_tool(() => {
    run = run_command("- --leaflets 100 --helpers 2 --minutes {each(1, 9)}", input: two_roads)
    expect run.exit_code == 1 and run.stdout == ""
    expect run.stderr.starts_with("LEFT OUT: Nobody has time for them.")
  })
}

const one_close = """
  junction a 0 0
  junction b 100 0
  street "Elm Close" a b 100 left 10 right 0
  start Surgery a north
  """

test "time limits are among the causes when nothing can be covered" with scenarios {
  with_tool(() => {
    run = run_command("- --leaflets 10 --minutes 4", input: one_close)
    expect run.exit_code == 1 and run.stdout == ""
    expect run.stderr.ends_with("with these --leaflets, --bag, --worth and time limits\n")
  })
}

test "time limits are blamed if any helper has one, and only then" with scenarios {
  with_tool(() => {
    for (team, flag, ending) in [
      ("helper Ann\nhelper Bo minutes 60", "", "--worth and time limits\n"),
      ("helper Ann\nhelper Bo", "--minutes 60", "--worth and time limits\n"),
      ("helper Ann\nhelper Bo", "--rest 20", "--bag and --worth\n"),
    ] {
      write_file("team", team)
      run = run_command("- --leaflets 9 --team team {flag}", input: one_close)
      expect run.stderr.ends_with(ending)
    }
  })
}

test "a plan that keeps within --minutes is unchanged, but lack of time is the earlier reason"
    with scenarios {
  with_tool(() => {
    usual = run_command("- --leaflets 25", input: far_yard).stdout
    expect run_command("- --leaflets 25 --minutes 70", input: far_yard).stdout == usual
    expect run_command("- --leaflets 25 --minutes 65", input: far_yard).stdout == usual.replace(
      "The walk to reach them is too long. Raise --worth to consider them.",
      "Nobody has time for them. Add helpers, or give them longer.",
    )
  })
}

test "a team has names, and a helper's own minutes override --minutes" with scenarios {
  expect_plan(
    two_roads,
    "--leaflets 100 --minutes 10",
    stdout: """
      LEAFLET PLAN
      It uses 82 of 100 leaflets, on 2 street sides, with 2 of 2 helpers. Of 1.0 km on
      foot, 0.5 km is spent delivering.

      Helper      Leaflets  Bags  Distance    Time
      Ann               10     1    0.2 km  10 min
      Mr O'Neill        72     1    0.8 km  30 min

      LEAFLETS TO PUT OUT
          82 at Surgery (north corner of West Road and East Road)

      STREETS COVERED
      Street     Sides  Leaflets
      East Road      1        10
      West Road      1        72
      \u{c}
      HELPER 1 OF 2: Ann
      10 leaflets, 0.2 km, about 10 min

      BAG 1 OF 1: Take 10 leaflets at Surgery (north corner of West Road and East
                  Road).
         1. [ ] DELIVER  From here, go east along East Road, north side, for 100 m to
                         its end. 10 leaflets, on your left.
         2.     walk     Turn around and go west along East Road, north side, for
                         100 m to West Road.

      DONE: You're back at Surgery (north corner of West Road and East Road).
      \u{c}
      HELPER 2 OF 2: Mr O'Neill
      72 leaflets, 0.8 km, about 30 min

      BAG 1 OF 1: Take 72 leaflets at Surgery (north corner of West Road and East
                  Road).
         1. [ ] DELIVER  From here, go west along West Road, north side, for 400 m to
                         its end. 72 leaflets, on your right.
         2.     walk     Turn around and go east along West Road, north side, for
                         400 m to East Road.

      DONE: You're back at Surgery (north corner of West Road and East Road).

      """,
    team: "# Saturday\nhelper Ann\n\nhelper \"Mr O'Neill\" minutes 30  # he's free longer\n",
  )
}

test "a side is more than a bag only if it fits nobody's" with scenarios {
  expect_plan(
    two_roads.replace("left 0", "left 73"),
    "--leaflets 200 --bag 20",
    stdout: """
      LEAFLET PLAN
      It uses 82 of 200 leaflets, on 2 street sides, with 2 of 3 helpers. Of 1.0 km on
      foot, 0.5 km is spent delivering.

      Helper  Leaflets  Bags  Distance    Time
      Dee           10     1    0.2 km  10 min
      Bob           72     1    0.8 km  30 min
      No route for Cy.

      LEAFLETS TO PUT OUT
          82 at Surgery (north corner of West Road and East Road)

      STREETS COVERED
      Street     Sides  Leaflets
      East Road      1        10
      West Road      1        72

      LEFT OUT: One side needs more than a bag. Split it with a junction, or raise
                --bag.
      Street     Sides  Leaflets
      West Road      1        73
      \u{c}
      HELPER 1 OF 2: Dee
      10 leaflets, 0.2 km, about 10 min

      BAG 1 OF 1: Take 10 leaflets at Surgery (north corner of West Road and East
                  Road).
         1. [ ] DELIVER  From here, go east along East Road, north side, for 100 m to
                         its end. 10 leaflets, on your left.
         2.     walk     Turn around and go west along East Road, north side, for
                         100 m to West Road.

      DONE: You're back at Surgery (north corner of West Road and East Road).
      \u{c}
      HELPER 2 OF 2: Bob
      72 leaflets, 0.8 km, about 30 min

      BAG 1 OF 1: Take 72 leaflets at Surgery (north corner of West Road and East
                  Road).
         1. [ ] DELIVER  From here, go west along West Road, north side, for 400 m to
                         its end. 72 leaflets, on your right.
         2.     walk     Turn around and go east along West Road, north side, for
                         400 m to East Road.

      DONE: You're back at Surgery (north corner of West Road and East Road).

      """,
    team: "helper Cy minutes 9\nhelper Dee\nhelper Bob minutes 30 bag 72\n",
  )
}

test "nobody has time for a side if the only helper who can carry it hasn't" with scenarios {
  expect_plan(
    two_roads,
    "--leaflets 100",
    stdout: """
      LEAFLET PLAN
      It uses 10 of 100 leaflets, on 1 street side, with 1 of 2 helpers. Of 0.2 km on
      foot, 0.1 km is spent delivering.

      Helper  Leaflets  Bags  Distance    Time
      Ann           10     1    0.2 km  10 min
      No route for Bob.

      LEAFLETS TO PUT OUT
          10 at Surgery (north corner of West Road and East Road)

      STREETS COVERED
      Street     Sides  Leaflets
      East Road      1        10

      LEFT OUT: Nobody has time for them. Add helpers, or give them longer.
      Street     Sides  Leaflets
      West Road      1        72
      \u{c}
      HELPER 1 OF 1: Ann
      10 leaflets, 0.2 km, about 10 min

      BAG 1 OF 1: Take 10 leaflets at Surgery (north corner of West Road and East
                  Road).
         1. [ ] DELIVER  From here, go east along East Road, north side, for 100 m to
                         its end. 10 leaflets, on your left.
         2.     walk     Turn around and go west along East Road, north side, for
                         100 m to West Road.

      DONE: You're back at Surgery (north corner of West Road and East Road).

      """,
    team: "helper Ann bag 20\nhelper Bob minutes 5\n",
  )
}

const cut_square = """
  junction sw 0 0
  junction nw 0 120
  junction se 120 0
  junction ne 120 120
  street "West Road" sw nw 126 left 12 right 35
  street "Low Road" sw se 127 left 29 right 34
  street "Top Road" nw ne 122 left 0 right 0
  street "East Road" se ne 129 left 11 right 7
  street "The Cut" sw ne 170 left 0 right 14
  start Surgery sw south-west
  """

test "a --minutes that a team keeps within anyway changes nothing" with scenarios {
  expect_plan(
    cut_square,
    "--leaflets 300 {each("", "--minutes 30")}",
    stdout: """
      LEAFLET PLAN
      It uses 142 of 300 leaflets, on 7 street sides, with 2 of 2 helpers. Of 1.3 km
      on foot, 1.0 km is spent delivering.

      Helper  Leaflets  Bags  Distance    Time
      Ann           61     2    0.8 km  30 min
      Bo            81     1    0.6 km  30 min

      LEAFLETS TO PUT OUT
         142 at Surgery (south-west corner of West Road, Low Road and The Cut)

      STREETS COVERED
      Street     Sides  Leaflets
      East Road      2        18
      Low Road       2        63
      The Cut        1        14
      West Road      2        47
      \u{c}
      HELPER 1 OF 2: Ann
      61 leaflets, 0.8 km, about 30 min

      BAG 1 OF 2: Take 35 leaflets at Surgery (south-west corner of West Road, Low
                  Road and The Cut).
         1.     walk     From here, cross West Road just north of the junction, to its
                         east side.
         2. [ ] DELIVER  Turn left and go north along West Road, east side, for 126 m
                         to Top Road. 35 leaflets, on your right.
         3.     walk     Turn left and cross West Road to its west side.
         4.     walk     Turn left and go south along West Road, west side, for 126 m
                         to Low Road and The Cut.

      BAG 2 OF 2: Take 26 leaflets at Surgery (south-west corner of West Road, Low
                  Road and The Cut).
         5. [ ] DELIVER  From here, go north along West Road, west side, for 126 m to
                         Top Road. 12 leaflets, on your left.
         6.     walk     Turn right and go east along Top Road, north side, for 122 m
                         to East Road and The Cut.
         7.     walk     Turn around and cross East Road just south of the junction,
                         to its west side.
         8. [ ] DELIVER  Bear left and go south-west along The Cut, south-east side,
                         for 170 m to West Road and Low Road. 14 leaflets, on your
                         left.
         9.     walk     Bear left and cross Low Road to the south-east corner.

      DONE: You're back at Surgery (south-west corner of West Road, Low Road and The
            Cut).
      \u{c}
      HELPER 2 OF 2: Bo
      81 leaflets, 0.6 km, about 30 min

      BAG 1 OF 1: Take 81 leaflets at Surgery (south-west corner of West Road, Low
                  Road and The Cut).
         1.     walk     From here, cross Low Road just east of the junction, to its
                         north side.
         2. [ ] DELIVER  Turn right and go east along Low Road, north side, for 127 m
                         to East Road. 29 leaflets, on your left.
         3. [ ] DELIVER  Turn left and go north along East Road, west side, for 129 m
                         to Top Road and The Cut. 11 leaflets, on your left.
         4.     walk     Turn right and cross East Road to the south-east corner.
         5. [ ] DELIVER  Turn right and go south along East Road, east side, for 129 m
                         to Low Road. 7 leaflets, on your left.
         6. [ ] DELIVER  Turn right and go west along Low Road, south side, for 127 m
                         to West Road and The Cut. 34 leaflets, on your left.

      DONE: You're back at Surgery (south-west corner of West Road, Low Road and The
            Cut).

      """,
    team: "helper Ann bag 40\nhelper Bo\n",
  )
}

test "a mistake in a team prints no sheets, and has an exit code" with scenarios {
  with_tool(() => {
    write_file("twice", "helper Ann minutes 60\nhelper Bob\nhelper \"Ann\" bag 100\n")
    write_file("empty", "")
    for (file, exit_code, message) in [
      ("twice", u8(1), `line 3 of the team: there's already a helper named "Ann"`),
      ("empty", 1, "the team has no helper. Add a line: helper NAME [minutes N] [bag N]"),
      ("latin", 1, "the team isn't UTF-8 text"),
      ("none", 2, "none: no such file or folder"),
    ] {
      expect run_command("close --leaflets 100 --team {file}")
        == CommandResult { exit_code, stderr: "leaflets: {message}\n" }
    }
  })
}

test "a team can't be given with --helpers" with scenarios {
  with_tool(() => {
    write_file("team", "helper Ann\n")
    run = run_command("- --leaflets 100 --helpers 1 --team team", input: two_roads)
    expect run.exit_code == 2 and run.stdout == "" and run.stderr.contains("--team or --helpers")
  })
}

const home_and_farm = """
  junction a 0 0
  junction b 100 0
  junction c 2100 0
  junction d 2200 0
  street "Home Road" a b 100 left 10 right 0
  street "Long Lane" b c 2000 left 0 right 0
  street "Farm Road" c d 100 left 5 right 0
  start Surgery a north
  """

test "a side that's neither worth its walk nor within anybody's time is listed for time"
    with scenarios {
  expect_plan(
    home_and_farm,
    "--leaflets 100 --minutes 30",
    """
      LEAFLET PLAN
      It uses 10 of 100 leaflets, on 1 street side, with 1 of 1 helper. Of 0.2 km on
      foot, 0.1 km is spent delivering.

      Helper  Leaflets  Bags  Distance    Time
           1        10     1    0.2 km  10 min

      LEAFLETS TO PUT OUT
          10 at Surgery (Home Road, north of a)

      STREETS COVERED
      Street     Sides  Leaflets
      Home Road      1        10

      LEFT OUT: Nobody has time for them. Add helpers, or give them longer.
      Street     Sides  Leaflets
      Farm Road      1         5
      \u{c}
      HELPER 1 OF 1
      10 leaflets, 0.2 km, about 10 min

      BAG 1 OF 1: Take 10 leaflets at Surgery (Home Road, north of a).
         1. [ ] DELIVER  From here, go east along Home Road, north side, for 100 m to
                         Long Lane. 10 leaflets, on your left.
         2.     walk     Turn around and go west along Home Road, north side, for
                         100 m to its end.

      DONE: You're back at Surgery (Home Road, north of a).

      """,
  )
}

const near_and_far = """
  junction a 0 0
  junction b 500 0
  junction c 600 0
  junction d 700 0
  junction e 2700 0
  junction f 2800 0
  junction g 2900 0
  street Lane a b 500 left 0 right 0
  street Near b c 100 left 10 right 0
  street Near c d 100 left 10 right 0
  street Lane d e 2000 left 0 right 0
  street Far e f 100 left 40 right 0
  street Far f g 100 left 30 right 0
  start Surgery a north
  """

test "a longer --minutes still covers the street that a shorter one does" with scenarios {
  expect_plan(
    near_and_far,
    "--leaflets 300 --minutes {each(80, 85)}",
    """
      LEAFLET PLAN
      It uses 20 of 300 leaflets, on 2 street sides, with 1 of 1 helper. Of 1.4 km on
      foot, 0.2 km is spent delivering.

      Helper  Leaflets  Bags  Distance    Time
           1        20     1    1.4 km  25 min

      LEAFLETS TO PUT OUT
          20 at Surgery (Lane, north of a)

      STREETS COVERED
      Street  Sides  Leaflets
      Near        2        20

      LEFT OUT: Nobody has time for them. Add helpers, or give them longer.
      Street  Sides  Leaflets
      Far         2        70
      \u{c}
      HELPER 1 OF 1
      20 leaflets, 1.4 km, about 25 min

      BAG 1 OF 1: Take 20 leaflets at Surgery (Lane, north of a).
         1.     walk     From here, go east along Lane, north side, for 500 m to Near.
         2. [ ] DELIVER  Keep straight on and go east along Near, north side, for
                         200 m to Lane. 20 leaflets, on your left.
         3.     walk     Turn around and go west along Near, north side, for 200 m to
                         Lane.
         4.     walk     Keep straight on and go west along Lane, north side, for
                         500 m to its end.

      DONE: You're back at Surgery (Lane, north of a).

      """,
  )
}

test "a helper's own long limit doesn't lose a near street to a distant one" with scenarios {
  expect_plan(
    near_and_far,
    "--leaflets 300",
    stdout: """
      LEAFLET PLAN
      It uses 20 of 300 leaflets, on 2 street sides, with 1 of 1 helper. Of 1.4 km on
      foot, 0.2 km is spent delivering.

      Helper  Leaflets  Bags  Distance    Time
      Ann           20     1    1.4 km  25 min

      LEAFLETS TO PUT OUT
          20 at Surgery (Lane, north of a)

      STREETS COVERED
      Street  Sides  Leaflets
      Near        2        20

      LEFT OUT: Nobody has time for them. Add helpers, or give them longer.
      Street  Sides  Leaflets
      Far         2        70
      \u{c}
      HELPER 1 OF 1: Ann
      20 leaflets, 1.4 km, about 25 min

      BAG 1 OF 1: Take 20 leaflets at Surgery (Lane, north of a).
         1.     walk     From here, go east along Lane, north side, for 500 m to Near.
         2. [ ] DELIVER  Keep straight on and go east along Near, north side, for
                         200 m to Lane. 20 leaflets, on your left.
         3.     walk     Turn around and go west along Near, north side, for 200 m to
                         Lane.
         4.     walk     Keep straight on and go west along Lane, north side, for
                         500 m to its end.

      DONE: You're back at Surgery (Lane, north of a).

      """,
    team: "helper Ann minutes 95 bag 40\n",
  )
}

const east_and_west = """
  junction a 0 0
  junction b 500 0
  junction c 600 0
  junction d -3000 0
  junction e -3100 0
  junction f -3200 0
  street "East Lane" a b 500 left 0 right 0
  street Near b c 100 left 16 right 0
  street "West Lane" a d 3000 left 0 right 0
  street Far d e 100 left 0 right 50
  street Far e f 100 left 0 right 50
  start Surgery a north
  """

test "with time for only one of two estates, more time doesn't pick the much smaller"
    with scenarios {
  expect_plan(
    east_and_west,
    "--leaflets 300 --minutes {each(110, 120)}",
    """
      LEAFLET PLAN
      It uses 100 of 300 leaflets, on 2 street sides, with 1 of 1 helper. Of 6.4 km on
      foot, 0.2 km is spent delivering.

      Helper  Leaflets  Bags  Distance        Time
           1       100     1    6.4 km  1 h 50 min

      LEAFLETS TO PUT OUT
         100 at Surgery (north corner of East Lane and West Lane)

      STREETS COVERED
      Street  Sides  Leaflets
      Far         2       100

      LEFT OUT: Nobody has time for them. Add helpers, or give them longer.
      Street  Sides  Leaflets
      Near        1        16
      \u{c}
      HELPER 1 OF 1
      100 leaflets, 6.4 km, about 1 h 50 min

      BAG 1 OF 1: Take 100 leaflets at Surgery (north corner of East Lane and West
                  Lane).
         1.     walk     From here, go west along West Lane, north side, for 3,000 m
                         to Far.
         2. [ ] DELIVER  Keep straight on and go west along Far, north side, for 200 m
                         to its end. 100 leaflets, on your right.
         3.     walk     Turn around and go east along Far, north side, for 200 m to
                         West Lane.
         4.     walk     Keep straight on and go east along West Lane, north side, for
                         3,000 m to East Lane.

      DONE: You're back at Surgery (north corner of East Lane and West Lane).

      """,
  )
}

const long_lane = """
  junction a 0 0
  junction b 4620 0
  street "Long Lane" a b 4620 left 250 right 0
  start Surgery a north
  """

test "a route of exactly three hours has no rest" with scenarios {
  expect_plan(
    long_lane,
    "--leaflets 250 --rest 20",
    """
      LEAFLET PLAN
      It uses 250 of 250 leaflets, on 1 street side, with 1 of 1 helper. Of 9.3 km on
      foot, 4.7 km is spent delivering.

      Helper  Leaflets  Bags  Distance        Time
           1       250     1    9.3 km  3 h 00 min

      LEAFLETS TO PUT OUT
         250 at Surgery (Long Lane, north of a)

      STREETS COVERED
      Street     Sides  Leaflets
      Long Lane      1       250
      \u{c}
      HELPER 1 OF 1
      250 leaflets, 9.3 km, about 3 h 00 min

      BAG 1 OF 1: Take 250 leaflets at Surgery (Long Lane, north of a).
         1. [ ] DELIVER  From here, go east along Long Lane, north side, for 4,620 m
                         to its end. 250 leaflets, on your left.
         2.     walk     Turn around and go west along Long Lane, north side, for
                         4,620 m to its end.

      DONE: You're back at Surgery (Long Lane, north of a).

      """,
  )
}

test "a rest is added before the time is rounded up" with scenarios {
  expect_plan(
    long_lane.replace("4620", "4621"),
    "--leaflets 250 --rest 7",
    """
      LEAFLET PLAN
      It uses 250 of 250 leaflets, on 1 street side, with 1 of 1 helper. Of 9.3 km on
      foot, 4.7 km is spent delivering.

      Helper  Leaflets  Bags  Distance        Time
           1       250     1    9.3 km  3 h 10 min

      LEAFLETS TO PUT OUT
         250 at Surgery (Long Lane, north of a)

      STREETS COVERED
      Street     Sides  Leaflets
      Long Lane      1       250
      \u{c}
      HELPER 1 OF 1
      250 leaflets, 9.3 km, about 3 h 10 min

      BAG 1 OF 1: Take 250 leaflets at Surgery (Long Lane, north of a).
         1. [ ] DELIVER  From here, go east along Long Lane, north side, for 4,621 m
                         to its end. 250 leaflets, on your left.
         2.     REST     Stop here for 7 min.
         3.     walk     Turn around and go west along Long Lane, north side, for
                         4,621 m to its end.

      DONE: You're back at Surgery (Long Lane, north of a).

      """,
  )
}

const three_roads = """
  junction a 0 0
  junction b 2000 0
  junction c 2000 -1000
  junction d 3000 -1000
  street "Top Road" a b 2000 left 100 right 0
  street "Hill Road" b c 1000 left 150 right 0
  street "Low Road" c d 1000 left 150 right 0
  start Surgery a north
  """

test "the rest follows the delivery that passes half of the leaflets" with scenarios {
  expect_plan(
    three_roads,
    "--leaflets 400 --bag 400 --rest 20",
    """
      LEAFLET PLAN
      It uses 400 of 400 leaflets, on 3 street sides, with 1 of 1 helper. Of 8.0 km on
      foot, 4.0 km is spent delivering.

      Helper  Leaflets  Bags  Distance        Time
           1       400     1    8.0 km  3 h 45 min

      LEAFLETS TO PUT OUT
         400 at Surgery (Top Road, north of a)

      STREETS COVERED
      Street     Sides  Leaflets
      Hill Road      1       150
      Low Road       1       150
      Top Road       1       100
      \u{c}
      HELPER 1 OF 1
      400 leaflets, 8.0 km, about 3 h 45 min

      BAG 1 OF 1: Take 400 leaflets at Surgery (Top Road, north of a).
         1. [ ] DELIVER  From here, go east along Top Road, north side, for 2,000 m to
                         Hill Road. 100 leaflets, on your left.
         2. [ ] DELIVER  Turn right and go south along Hill Road, east side, for
                         1,000 m to Low Road. 150 leaflets, on your left.
         3.     REST     Stop here for 20 min.
         4. [ ] DELIVER  Turn left and go east along Low Road, north side, for 1,000 m
                         to its end. 150 leaflets, on your left.
         5.     walk     Turn around and go west along Low Road, north side, for
                         1,000 m to Hill Road.
         6.     walk     Turn right and go north along Hill Road, east side, for
                         1,000 m to Top Road.
         7.     walk     Turn left and go west along Top Road, north side, for 2,000 m
                         to its end.

      DONE: You're back at Surgery (Top Road, north of a).

      """,
  )
}

test "a rest comes at exactly half of the leaflets, and a long one is given in minutes"
    with scenarios {
  expect_plan(
    three_roads.replace("left 100", "left 200").replace("left 150", "left 100"),
    "--leaflets 400 --bag 400 --rest 90",
    """
      LEAFLET PLAN
      It uses 400 of 400 leaflets, on 3 street sides, with 1 of 1 helper. Of 8.0 km on
      foot, 4.0 km is spent delivering.

      Helper  Leaflets  Bags  Distance        Time
           1       400     1    8.0 km  4 h 55 min

      LEAFLETS TO PUT OUT
         400 at Surgery (Top Road, north of a)

      STREETS COVERED
      Street     Sides  Leaflets
      Hill Road      1       100
      Low Road       1       100
      Top Road       1       200
      \u{c}
      HELPER 1 OF 1
      400 leaflets, 8.0 km, about 4 h 55 min

      BAG 1 OF 1: Take 400 leaflets at Surgery (Top Road, north of a).
         1. [ ] DELIVER  From here, go east along Top Road, north side, for 2,000 m to
                         Hill Road. 200 leaflets, on your left.
         2.     REST     Stop here for 90 min.
         3. [ ] DELIVER  Turn right and go south along Hill Road, east side, for
                         1,000 m to Low Road. 100 leaflets, on your left.
         4. [ ] DELIVER  Turn left and go east along Low Road, north side, for 1,000 m
                         to its end. 100 leaflets, on your left.
         5.     walk     Turn around and go west along Low Road, north side, for
                         1,000 m to Hill Road.
         6.     walk     Turn right and go north along Hill Road, east side, for
                         1,000 m to Top Road.
         7.     walk     Turn left and go west along Top Road, north side, for 2,000 m
                         to its end.

      DONE: You're back at Surgery (Top Road, north of a).

      """,
  )
}

const long_and_short = """
  junction w -5000 0
  junction m 0 0
  junction e 1000 0
  street "West Road" m w 5000 left 0 right 300
  street "East Road" m e 1000 left 100 right 0
  start Surgery m north
  """

test "only the helper with the long route has a rest" with scenarios {
  expect_plan(
    long_and_short,
    "--leaflets 400 --rest 30",
    stdout: """
      LEAFLET PLAN
      It uses 400 of 400 leaflets, on 2 street sides, with 2 of 2 helpers. Of 12.0 km
      on foot, 6.0 km is spent delivering.

      Helper  Leaflets  Bags  Distance        Time
      Ann          100     1    2.0 km      55 min
      Cy           300     1   10.0 km  3 h 55 min

      LEAFLETS TO PUT OUT
         400 at Surgery (north corner of West Road and East Road)

      STREETS COVERED
      Street     Sides  Leaflets
      East Road      1       100
      West Road      1       300
      \u{c}
      HELPER 1 OF 2: Ann
      100 leaflets, 2.0 km, about 55 min

      BAG 1 OF 1: Take 100 leaflets at Surgery (north corner of West Road and East
                  Road).
         1. [ ] DELIVER  From here, go east along East Road, north side, for 1,000 m
                         to its end. 100 leaflets, on your left.
         2.     walk     Turn around and go west along East Road, north side, for
                         1,000 m to West Road.

      DONE: You're back at Surgery (north corner of West Road and East Road).
      \u{c}
      HELPER 2 OF 2: Cy
      300 leaflets, 10.0 km, about 3 h 55 min

      BAG 1 OF 1: Take 300 leaflets at Surgery (north corner of West Road and East
                  Road).
         1. [ ] DELIVER  From here, go west along West Road, north side, for 5,000 m
                         to its end. 300 leaflets, on your right.
         2.     REST     Stop here for 30 min.
         3.     walk     Turn around and go east along West Road, north side, for
                         5,000 m to East Road.

      DONE: You're back at Surgery (north corner of West Road and East Road).

      """,
    team: "helper Ann bag 100\nhelper Cy bag 300\n",
  )
}

test "a rest is from 1 to 120 minutes" with scenarios {
  with_tool(() => {
    map = long_lane.replace("4620", "4621")
    for rest in ["0", "121", "-5", "7.5", "20m", "long", ""] {
      run = run_command("- --leaflets 250 --rest {rest}", input: map)
      expect run.exit_code == 2 and run.stdout == "" and run.stderr.contains("--rest")
    }

    for rest in [1, 120] {
      run = run_command("- --leaflets 250 --rest {rest}", input: map)
      expect run.stdout.contains("\n   2.     REST     Stop here for {rest} min.\n")
    }
  })
}

test "a rest has to fit in a helper's limit" with scenarios {
  with_tool(() => {
    write_file("team", "helper Ann minutes 190 bag 250\n")
    command = "- --leaflets 250 {each("--minutes 190", "--team team")}"
    map = long_lane.replace("4620", "4621")
    expect run_command("{command} --rest 9", input: map).stdout.contains("about 3 h 10 min")

    run = run_command("{command} --rest 10", input: map)
    expect run.exit_code == 1 and run.stderr.starts_with("LEFT OUT: Nobody has time for them.")
    expect run_command("{command} --rest 120", input: long_lane).stdout.contains("about 3 h 00 min")
  })
}

const two_boxes = """
  junction a 0 0
  junction b 300 0
  junction c 600 0
  street "Long Road" a b 300 left 40 right 0
  street "Long Road" b c 300 left 30 right 0
  start Surgery a north
  refill Bakery b north
  refill Chapel c south
  """

test "a bag is refilled at a box on the way, and a box that isn't used gets no leaflets"
    with scenarios {
  expect_plan(
    two_boxes,
    "--leaflets 70 --bag 40",
    """
      LEAFLET PLAN
      It uses 70 of 70 leaflets, on 2 street sides, with 1 of 1 helper. Of 1.2 km on
      foot, 0.6 km is spent delivering.

      Helper  Leaflets  Bags  Distance    Time
           1        70     2    1.2 km  40 min

      LEAFLETS TO PUT OUT
          40 at Surgery (Long Road, north of a)
          30 at Bakery (Long Road, north of b)

      STREETS COVERED
      Street     Sides  Leaflets
      Long Road      2        70
      \u{c}
      HELPER 1 OF 1
      70 leaflets, 1.2 km, about 40 min

      BAG 1 OF 2: Take 40 leaflets at Surgery (Long Road, north of a).
         1. [ ] DELIVER  From here, go east along Long Road, north side, for 300 m to
                         b. 40 leaflets, on your left.

      BAG 2 OF 2: Take 30 leaflets at Bakery (Long Road, north of b).
         2. [ ] DELIVER  From here, go east along Long Road, north side, for 300 m to
                         its end. 30 leaflets, on your left.
         3.     walk     Turn around and go west along Long Road, north side, for
                         600 m to its end.

      DONE: You're back at Surgery (Long Road, north of a).

      """,
  )
}

const no_crossing = """
  junction a 0 0
  junction b 100 0
  street "High Street" a b 100 left 12 right 25 no-ads 5 busy
  start Surgery a north
  """

test "the far side of a busy road with no crossing is listed as having no safe walk"
    with scenarios {
  expect_plan(
    no_crossing,
    "--leaflets 100",
    """
      LEAFLET PLAN
      It uses 12 of 100 leaflets, on 1 street side, with 1 of 1 helper. Of 0.2 km on
      foot, 0.1 km is spent delivering.

      Helper  Leaflets  Bags  Distance    Time
           1        12     1    0.2 km  10 min

      LEAFLETS TO PUT OUT
          12 at Surgery (High Street, north of a)

      STREETS COVERED
      Street       Sides  Leaflets
      High Street      1        12

      LEFT OUT: There's no safe walk from the start. Is a crossing missing from the
                map?
      Street       Sides  Leaflets
      High Street      1        20
      \u{c}
      HELPER 1 OF 1
      12 leaflets, 0.2 km, about 10 min

      BAG 1 OF 1: Take 12 leaflets at Surgery (High Street, north of a).
         1. [ ] DELIVER  From here, go east along High Street, north side, for 100 m
                         to its end. 12 leaflets, on your left.
         2.     walk     Turn around and go west along High Street, north side, for
                         100 m to its end.

      DONE: You're back at Surgery (High Street, north of a).

      """,
  )
}

const side_street = """
  junction a 0 0
  junction b 100 0
  junction c 200 0
  junction n 100 80
  street "Long Road" a b 100 left 16 no-ads 1 right 0
  street "Long Road" c b 100 left 0 right 14 no-ads 2
  street "Ash Close" b n 80 left 0 right 0
  start Surgery a north
  """

test "one step delivers along a street and over a quiet side street" with scenarios {
  expect_plan(
    side_street,
    "--leaflets 27",
    """
      LEAFLET PLAN
      It uses 27 of 27 leaflets, on 2 street sides, with 1 of 1 helper. Of 0.5 km on
      foot, 0.2 km is spent delivering.

      Helper  Leaflets  Bags  Distance    Time
           1        27     1    0.5 km  15 min

      LEAFLETS TO PUT OUT
          27 at Surgery (Long Road, north of a)

      STREETS COVERED
      Street     Sides  Leaflets
      Long Road      2        27
      \u{c}
      HELPER 1 OF 1
      27 leaflets, 0.5 km, about 15 min

      BAG 1 OF 1: Take 27 leaflets at Surgery (Long Road, north of a).
         1. [ ] DELIVER  From here, go east along Long Road, north side, for 200 m to
                         its end, crossing Ash Close. 27 leaflets, on your left. Skip
                         3 no-ads mailboxes.
         2.     walk     Turn around and go west along Long Road, north side, for
                         200 m to its end, crossing Ash Close.

      DONE: You're back at Surgery (Long Road, north of a).

      """,
  )
}

test "sheets are numbered among the helpers who are needed" with scenarios {
  expect_plan(
    two_roads.replace("72", "60"),
    "--leaflets 70 --helpers 3",
    """
      LEAFLET PLAN
      It uses 70 of 70 leaflets, on 2 street sides, with 2 of 3 helpers. Of 1.0 km on
      foot, 0.5 km is spent delivering.

      Helper  Leaflets  Bags  Distance    Time
           1        10     1    0.2 km  10 min
           2        60     1    0.8 km  30 min

      LEAFLETS TO PUT OUT
          70 at Surgery (north corner of West Road and East Road)

      STREETS COVERED
      Street     Sides  Leaflets
      East Road      1        10
      West Road      1        60
      \u{c}
      HELPER 1 OF 2
      10 leaflets, 0.2 km, about 10 min

      BAG 1 OF 1: Take 10 leaflets at Surgery (north corner of West Road and East
                  Road).
         1. [ ] DELIVER  From here, go east along East Road, north side, for 100 m to
                         its end. 10 leaflets, on your left.
         2.     walk     Turn around and go west along East Road, north side, for
                         100 m to West Road.

      DONE: You're back at Surgery (north corner of West Road and East Road).
      \u{c}
      HELPER 2 OF 2
      60 leaflets, 0.8 km, about 30 min

      BAG 1 OF 1: Take 60 leaflets at Surgery (north corner of West Road and East
                  Road).
         1. [ ] DELIVER  From here, go west along West Road, north side, for 400 m to
                         its end. 60 leaflets, on your right.
         2.     walk     Turn around and go east along West Road, north side, for
                         400 m to East Road.

      DONE: You're back at Surgery (north corner of West Road and East Road).

      """,
  )
}

const saved_elsewhere = "\u{feff}# Saved on another computer\r\n"
  + "start Surgery a north\r\n\r\n"
  + "street \"Elm Close\" a b 100 left 10 right 0  # it's short\r\n"
  + "junction b 100 0\r\njunction a 0 0\r\n"

test "a map may have a byte order mark, CR LF and its lines in any order" with scenarios {
  expect_plan(
    saved_elsewhere,
    "--leaflets 10",
    """
      LEAFLET PLAN
      It uses 10 of 10 leaflets, on 1 street side, with 1 of 1 helper. Of 0.2 km on
      foot, 0.1 km is spent delivering.

      Helper  Leaflets  Bags  Distance    Time
           1        10     1    0.2 km  10 min

      LEAFLETS TO PUT OUT
          10 at Surgery (Elm Close, north of a)

      STREETS COVERED
      Street     Sides  Leaflets
      Elm Close      1        10
      \u{c}
      HELPER 1 OF 1
      10 leaflets, 0.2 km, about 10 min

      BAG 1 OF 1: Take 10 leaflets at Surgery (Elm Close, north of a).
         1. [ ] DELIVER  From here, go east along Elm Close, north side, for 100 m to
                         its end. 10 leaflets, on your left.
         2.     walk     Turn around and go west along Elm Close, north side, for
                         100 m to its end.

      DONE: You're back at Surgery (Elm Close, north of a).

      """,
  )
}

const road_and_yard = """
  junction a 0 0
  junction b 4720 0
  junction c 4780 0
  street "Long Road" a b 4720 left 240 right 0
  street "The Yard" b c 60 left 10 right 0
  start Surgery a north
  """

test "a side is listed for time if there's no room for the rest that it would bring on"
    with scenarios {
  expect_plan(
    road_and_yard,
    "--leaflets 250 --minutes 204 --rest 20",
    """
      LEAFLET PLAN
      It uses 240 of 250 leaflets, on 1 street side, with 1 of 1 helper. Of 9.5 km on
      foot, 4.8 km is spent delivering.

      Helper  Leaflets  Bags  Distance        Time
           1       240     1    9.5 km  3 h 00 min

      LEAFLETS TO PUT OUT
         240 at Surgery (Long Road, north of a)

      STREETS COVERED
      Street     Sides  Leaflets
      Long Road      1       240

      LEFT OUT: Nobody has time for them. Add helpers, or give them longer.
      Street    Sides  Leaflets
      The Yard      1        10
      \u{c}
      HELPER 1 OF 1
      240 leaflets, 9.5 km, about 3 h 00 min

      BAG 1 OF 1: Take 240 leaflets at Surgery (Long Road, north of a).
         1. [ ] DELIVER  From here, go east along Long Road, north side, for 4,720 m
                         to The Yard. 240 leaflets, on your left.
         2.     walk     Turn around and go west along Long Road, north side, for
                         4,720 m to its end.

      DONE: You're back at Surgery (Long Road, north of a).

      """,
  )
}

const box_halfway = """
  junction a 0 0
  junction b 2000 0
  junction c 4000 0
  street "Long Road" a b 2000 left 200 right 0
  street "Long Road" b c 2000 left 180 right 0
  start Surgery a north
  refill Bakery b north
  """

test "a rest at the end of a bag is printed before the refill" with scenarios {
  expect_plan(
    box_halfway,
    "--leaflets 380 --bag 200 --rest 15",
    """
      LEAFLET PLAN
      It uses 380 of 380 leaflets, on 2 street sides, with 1 of 1 helper. Of 8.0 km on
      foot, 4.0 km is spent delivering.

      Helper  Leaflets  Bags  Distance        Time
           1       380     2    8.0 km  3 h 35 min

      LEAFLETS TO PUT OUT
         200 at Surgery (Long Road, north of a)
         180 at Bakery (Long Road, north of b)

      STREETS COVERED
      Street     Sides  Leaflets
      Long Road      2       380
      \u{c}
      HELPER 1 OF 1
      380 leaflets, 8.0 km, about 3 h 35 min

      BAG 1 OF 2: Take 200 leaflets at Surgery (Long Road, north of a).
         1. [ ] DELIVER  From here, go east along Long Road, north side, for 2,000 m
                         to b. 200 leaflets, on your left.
         2.     REST     Stop here for 15 min.

      BAG 2 OF 2: Take 180 leaflets at Bakery (Long Road, north of b).
         3. [ ] DELIVER  From here, go east along Long Road, north side, for 2,000 m
                         to its end. 180 leaflets, on your left.
         4.     walk     Turn around and go west along Long Road, north side, for
                         4,000 m to its end.

      DONE: You're back at Surgery (Long Road, north of a).

      """,
  )
}

// What's printed, apart from the times, the rests and the numbers of the steps.
fn directions_in(printed: Str) -> List<Text> {
  printed.lines()
    .filter(line => not line.ends_with(" min") and not line.contains("REST"))
    .map(line => copy line.trim_start().trim_chars(ascii_set("0123456789")))
}

test "--rest gives each of the dentist's helpers a rest, and changes no route" with scenarios {
  set_time_limit(120s)
  with_tool(() => {
    write_file("millbrook", towns.millbrook_file)
    usual = run_command("millbrook --leaflets 3000 --helpers 4").stdout
    rested = run_command("millbrook --leaflets 3000 --helpers 4 --rest 20").stdout
    expect directions_in(rested) == directions_in(usual)

    pages = rested.split_text(page_break).list()
    for index, time in ["4 h 35 min", "4 h 45 min", "4 h 45 min", "4 h 50 min"] {
      expect pages[0].lines()[5 + index].ends_with(time)
      expect pages[1 + index].lines()[1].ends_with("about {time}")
      expect pages[1 + index].count("REST     Stop here for 20 min.") == 1
    }
  })
}

type TownSize = Int where 2 <= it <= 4
type Helpers = Int where 1 <= it <= 4
type Bag = Int where 15 <= it <= 120
type Leaflets = Int where 1 <= it <= 400

type WorthIndex = Int where 0 <= it < worths.size

fn nothing_covered(helpers: [audit.Helper]) -> Text {
  causes = if helpers.all(helper => helper.minutes is none) {
    "--leaflets, --bag and --worth"
  } else {
    "--leaflets, --bag, --worth and time limits"
  }

  "leaflets: no street side can be covered with these {causes}\n"
}

fn follow_the_sheets(town: Str, leaflets: Int, helpers: Int, bag: Int, worth: Int) {
  options = audit.Options { leaflets, helpers: List.filled(helpers, audit.Helper { bag }), worth }
  follow_the_plan(town, options, "--helpers {helpers} --bag {bag}")
}

// `flags` has to ask for the helpers that `options` has.
fn follow_the_plan(town: Str, options: audit.Options, flags: Str) {
  audit.Options { leaflets, helpers, worth } = options
  run = run_command("- --leaflets {leaflets} --worth {worth} {flags}", input: town)
  var walker = Walker(town), times = helpers.map(_ => 0s)
  if run.stderr.strip_suffix(nothing_covered(helpers)) is some(reasons) {
    expect run.exit_code == 1 and run.stdout == ""
    audit.expect_tables(reasons, walker.town, options, [], times)
    return
  }

  expect run.exit_code == 0 and run.stderr == ""
  pages = run.stdout.split_text(page_break).list()
  (summary, tables) = pages[0].cut_text("STREETS COVERED")
  totals = audit.squeezed(summary)
  expect 1 <= pages.size - 1 <= helpers.size

  var used = 0
  for index, sheet in pages[1..] {
    name = sheet.lines()[0].cut_text(": ").1
    helper = if name is none {
      index
    } else {
      helpers.find_where(other => other.name == name) else panic("a stranger has a sheet")
    }

    expect times[helper..].all(time => time == 0s)
    metres_before = walker.metres
    walker.follow(sheet, helpers[helper].bag)
    share = walker.taken.values().sum() - used
    title = helpers[helper].name.map(known => ": {known}") else ""
    expect sheet.starts_with("HELPER {index + 1} OF {pages.size - 1}{title}\n{share} leaflet")
    (heading, bags) = (sheet.lines()[1], sheet.count("\nBAG "))
    audit.expect_totals(heading, walker.metres - metres_before, share, bags, walker.rest)
    times[helper] = audit.time_for(walker.metres - metres_before, share, bags)
    expect walker.rest == helpers[helper].rest_due(times[helper])
    expect helpers[helper].may_take(times[helper])
    distance_and_time = (heading.cut_text(", ").1 else panic("{heading}")).replace(", about", "")
    label = helpers[helper].name else "{index + 1}"
    expect totals.contains(" {label} {share} {bags} {distance_and_time} ")
    used += share
  }

  for index, helper in helpers {
    name = helper.name else continue
    expect summary.contains("\nNo route for {name}.\n") == (times[index] == 0s)
  }

  expect totals.contains(
    "It uses {used} of {leaflets.with_noun("leaflet")}, on {walker.delivered.size} street side"
  )
  expect totals.count(" at Place") == walker.taken.size
  for place, count in walker.taken { expect totals.contains(" {count} at {place} ") }
  audit.expect_tables(
    "STREETS COVERED{tables else ""}",
    walker.town,
    options,
    walker.delivered,
    times,
  )
}

test "helpers who do just what their sheets say keep every rule" (
  seed: Int,
  size: TownSize,
  leaflets: Leaflets,
  helpers: Helpers,
  bag: Bag,
  worth: WorthIndex,
) with scenarios {
  set_time_limit(120s)
  with_tool(() => {
    follow_the_sheets(towns.random_town(seed, size), leaflets, helpers, bag, worths[worth])
    follow_the_sheets(towns.crooked_town(seed, size), leaflets, helpers, bag, worths[worth])
  })
}

test "the sheets can be followed on large towns" with scenarios {
  set_time_limit(120s)
  seed = each(0..6)
  with_tool(() => {
    follow_the_sheets(towns.random_town(seed, 7), leaflets: 900, helpers: 3, bag: 100, worth: 100)
    follow_the_sheets(towns.crooked_town(seed, 7), leaflets: 900, helpers: 3, bag: 20, worth: 9)
  })
}

// Writes a file named team, which gives each helper their own limits.
fn write_team(helpers: [audit.Helper]) {
  lines = helpers.map(helper => {
    minutes = helper.minutes.map(limit => "minutes {limit}") else ""
    "helper {helper.name else panic("a member has a name")} {minutes} bag {helper.bag}\n"
  })

  write_file("team", lines.join(""))
}

fn follow_a_random_team(town: Str, seed: Int, leaflets: Int, size: Int, worth: Int) {
  var rng = random.new(seed), helpers = List<audit.Helper>()
  for number in 0..size {
    (name, bag) = ("Pat{number}", 5 + rng.below(50))
    minutes: Int? = if rng.chance(0.9) { 1 + rng.below(10 + leaflets / 5) } else { none }
    helpers.push(audit.Helper { name, bag, minutes })
  }

  write_team(helpers)
  follow_the_plan(town, audit.Options { leaflets, helpers, worth }, "--team team")
}

type Minutes = Int where 1 <= it <= 90

test "helpers who do just what their sheets say keep to their own hours and bags" (
  seed: Int,
  size: TownSize,
  leaflets: Leaflets,
  helpers: Helpers,
  minutes: Minutes,
  worth: WorthIndex,
) with scenarios {
  set_time_limit(120s)
  alike = List.filled(helpers, audit.Helper { bag: 250, minutes })
  options = audit.Options { leaflets, helpers: alike, worth: worths[worth] }
  with_tool(() => {
    for town in [towns.random_town(seed, size), towns.crooked_town(seed, size)] {
      follow_the_plan(town, options, "--helpers {helpers} --minutes {minutes}")
      follow_a_random_team(town, seed, leaflets, helpers, worths[worth])
    }
  })
}

test "a team's sheets can be followed on large towns" with scenarios {
  set_time_limit(120s)
  seed = each(0..6)
  with_tool(() => {
    follow_a_random_team(towns.random_town(seed, 7), seed, leaflets: 900, size: 5, worth: 100)
    follow_a_random_team(towns.crooked_town(seed, 7), seed, leaflets: 900, size: 3, worth: 12)
  })
}

type SmallTownSize = Int where 2 <= it <= 3

// The blocks are long, so that routes and limits fall on both sides of three hours.
test "helpers who do just what their sheets say rest when it's due, within their hours" (
  seed: Int,
  size: SmallTownSize,
  count: Helpers,
  rest: Rest,
) with scenarios {
  set_time_limit(120s)
  var rng = random.new(seed), team = List<audit.Helper>()
  for number in 0..count {
    (name, bag, minutes) = ("Pat{number}", 15 + rng.below(100), 160 + rng.below(60 + 2 * rest))
    team.push(audit.Helper { name, bag, minutes, rest })
  }

  limit = 170 + rng.below(30 + 2 * rest)
  crews: List<(List<audit.Helper>, Text)> = [
    (List.filled(count, audit.Helper { bag: 50, rest }), "--helpers {count} --bag 50"),
    ([audit.Helper { bag: 250, minutes: limit, rest }], "--minutes {limit}"),
    (team, "--team team"),
  ]

  plain = if rng.chance(0.5) {
    towns.random_town(seed, size)
  } else {
    towns.crooked_town(seed, size)
  }

  town = towns.lengthened(plain, 5 + rng.below(20))
  with_tool(() => {
    write_team(team)
    for (helpers, flags) in crews {
      options = audit.Options { leaflets: 400, helpers, worth: 1000 }
      follow_the_plan(town, options, "{flags} --rest {rest}")
    }
  })
}

fn sheets_of(run: CommandResult) -> List<Text> {
  copy run.stdout.split_text(page_break).map(page => copy page)[1..]
}

test "a --minutes that's kept anyway changes no sheet, whatever the bags, limits and rests" (
  seed: Int,
  size: SmallTownSize,
) with scenarios {
  set_time_limit(120s)
  var rng = random.new(seed), team = List<audit.Helper>()
  (leaflets, times) = (50 + rng.below(250), [1, 1, 12][rng.below(3)])
  for number in 0..2 + rng.below(3) {
    minutes: Int? = if rng.chance(0.4) { 1 + rng.below(50 * times) } else { none }
    name = if minutes is none { "Pat{number}" } else { "Own{number}" }
    team.push(audit.Helper { name, bag: [10, 20, 250][rng.below(3)], minutes })
  }

  town = towns.lengthened(towns.random_town(seed, size), times)
  rest = if rng.chance(0.5) { "--rest {1 + rng.below(60)}" } else { "" }
  command = "- --leaflets {leaflets} --worth {[12, 100][rng.below(2)] * times} --team team {rest}"
  with_tool(() => {
    write_team(team)
    usual = sheets_of(run_command(command, input: town))
    longest = usual
      .filter(sheet => sheet.contains(": Pat"))
      .map(sheet => audit.printed_minutes(sheet.lines()[1]))
      .max()
    for spare in [0, 1 + rng.below(30)] {
      limited = run_command("{command} --minutes {(longest else 1) + spare}", input: town)
      expect sheets_of(limited) == usual
    }
  })
}
