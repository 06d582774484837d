// Runs the whole program on a simulated machine, for the tests in end_to_end/.

import server/scenarios { CommandResult, run_command, write_file }
import ./audit

pub const elm_close = """
  junction gate 0 0
  junction head 0 120
  street "Elm Close" gate head 120 left 12 no-ads 2 right 9
  start Surgery gate west
  """

// The machine has a good map, a map with a mistake, and a file that isn't UTF-8.
pub fn with_tool(scene: fn()) {
  files: [(Str, [u8])] = [
    ("close", elm_close),
    ("bad", "junction a 0 0\nstreet Elm a"),
    ("latin", [0xe9]),
  ]
  scenarios.run(main, autostart: false, files: files, scene)
}

// `team` is the text of a file for `--team`.
pub fn expect_plan(map: Str, options: Str, team: Str? = none, stdout: Str) {
  with_tool(() => {
    var command = "- {options}"
    if team is some(text) {
      write_file("team", text)
      command.add(" --team team")
    }

    expect run_command(command, input: map) == CommandResult { exit_code: 0, stdout }
  })
}

pub fn expect_mistake(map: Str, line: Int, message: Str) {
  stderr = "leaflets: line {line} of the map: {message}\n"
  with_tool(() => {
    expect run_command("- --leaflets 40", input: map) == CommandResult { exit_code: 1, stderr }
  })
}

// Writes a file named team, which gives each helper their own limits.
pub fn write_team(helpers: [audit.Helper]) {
  lines = helpers.map(helper => {
    minutes = helper.minutes.map(limit => "minutes {limit}") else ""
    "helper {helper.name else panic("a member has a name")} {minutes} bag {helper.bag}\n"
  })

  write_file("team", lines.join(""))
}

// The organizer's page, and then the sheets.
pub fn pages_of(stdout: Str) -> List<Text> { stdout.split_text(page_break).map(page => copy page) }
