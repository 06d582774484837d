import server/scenarios { CommandResult, run_command }
import ./towns
import ./walker { Walker }

const close = """
  junction gate 0 0
  junction head 0 120
  street "Elm Close" gate head 120 left 12 no-ads 2 right 9
  start Surgery gate west
  """

fn with_tool(scene: fn()) {
  files: [(Str, [u8])] = [
    ("close", close),
    ("bad", "junction a 0 0\nstreet Elm a"),
    ("latin", [0xe9]),
  ]
  scenarios.run(main, autostart: false, files: files, scene)
}

test "a sheet says where to deliver, where to walk and when to refill" with scenarios {
  with_tool(() => {
    run = run_command("close --leaflets 10")
    expect run.exit_code == 0 and run.stderr == ""
    pages = run.stdout.split_text(page_break).list()
    expect pages.size == 2 and pages[0].starts_with("LEAFLET PLAN\n")
    expect pages[1] == """
      HELPER 1 OF 1
      10 leaflets, 0.3 km, about 10 min

      BAG 1 OF 1: Take 10 leaflets at Surgery (Elm Close, west of gate).
         1. [ ] DELIVER  From here, go north along Elm Close, west side, for 120 m to
                         its end. 10 leaflets, on your left. Skip 2 no-ads mailboxes.
         2.     walk     Turn around and go south along Elm Close, west side, for
                         120 m to its end.

      DONE: You're back at Surgery (Elm Close, west of gate).

      """

    expect run_command("close --leaflets 19 --bag 10").stdout.contains("BAG 2 OF 2")
    expect run_command("- --leaflets 19", input: close) == run_command("close --leaflets 19")
  })
}

test "each sheet begins a new page" with scenarios {
  with_tool(() => {
    expect run_command("close --leaflets 19 --helpers 2").stdout.contains("\u{c}\nHELPER 2 OF 2\n")
  })
}

test "a mistake prints no sheets, and has an exit code" with scenarios {
  with_tool(() => {
    expect run_command("none --leaflets 9")
      == CommandResult { exit_code: 2, stderr: "leaflets: none: no such file or folder\n" }
    expect run_command("latin --leaflets 9")
      == CommandResult { exit_code: 1, stderr: "leaflets: the map isn't UTF-8 text\n" }
    expect run_command("- --leaflets 9", input: "") == CommandResult {
      exit_code: 1,
      stderr: "leaflets: there's no start. Add a line: start NAME JUNCTION CORNER\n",
    }

    expect run_command("close --leaflets 8") == CommandResult {
      exit_code: 1,
      stderr: "leaflets: no street side can be covered with these --leaflets, --bag and --worth\n",
    }

    expect run_command("close --leaflets 99 --bag 8").stderr.contains("more than a bag")
    bad = run_command("bad --leaflets 9")
    expect bad.exit_code == 1 and bad.stdout == ""
    expect bad.stderr.starts_with("leaflets: line 2 of the map: expected: street NAME")
    for options in ["", "--leaflets 0", "--leaflets 9 --bag 0", "--leaflets 9 --helpers -1"] {
      expect run_command("close {options}").exit_code == 2
    }
  })
}

type TownSize = Int where 2 <= it <= 4
type Helpers = Int where 1 <= it <= 4
type Bag = Int where 15 <= it <= 120
type Leaflets = Int where 50 <= it <= 400

fn follow_the_sheets(town: Str, leaflets: Int, helpers: Int, bag: Int) {
  run = run_command("- --leaflets {leaflets} --helpers {helpers} --bag {bag}", input: town)
  if run.stderr.contains("no street side can be covered") { return }
  expect run.exit_code == 0
  pages = run.stdout.split_text(page_break).list()
  expect 1 <= pages.size - 1 <= helpers

  var walker = Walker(town)
  for sheet in pages[1..] { walker.follow(sheet, bag) }

  used = walker.taken.values().sum()
  expect used <= leaflets
  expect pages[0].contains("It uses {used} of {leaflets} leaflets, on {walker.sides_delivered()} ")
  for place, count in walker.taken { expect pages[0].contains(" {count} at {place} ") }
}

test "helpers who do just what their sheets say keep every rule" (
  seed: Int,
  size: TownSize,
  leaflets: Leaflets,
  helpers: Helpers,
  bag: Bag,
) with scenarios {
  set_time_limit(120s)
  with_tool(() => follow_the_sheets(towns.random_town(seed, size), leaflets, helpers, bag))
}

test "the sheets can be followed on larger towns too" with scenarios {
  set_time_limit(120s)
  town = towns.random_town(each(0..6), 7)
  with_tool(() => follow_the_sheets(town, 900, 3, 100))
}
