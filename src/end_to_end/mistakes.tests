// Exit codes and messages for bad options and files.

import server/scenarios { CommandResult, run_command, write_file }
import ../main { with_tool }
import ./small_maps { two_roads }

test "a mistake prints no sheets, and has an exit code" with scenarios {
  with_tool(() => {
    expect run_command("none --leaflets 9")
      == CommandResult { exit_code: 2, stderr: "leaflets: none: no such file or folder\n" }
    expect run_command("latin --leaflets 9")
      == CommandResult { exit_code: 1, stderr: "leaflets: the map isn't UTF-8 text\n" }
    expect run_command("- --leaflets 9", input: "") == CommandResult {
      exit_code: 1,
      stderr: "leaflets: there's no start. Add a line: start NAME JUNCTION CORNER\n",
    }

    expect run_command("close --leaflets 8") == CommandResult {
      exit_code: 1,
      stderr: "leaflets: no street side can be covered with these --leaflets, --bag and --worth\n",
    }

    expect run_command("close --leaflets 99 --bag 8").stderr.contains("more than a bag")
    bad = run_command("bad --leaflets 9")
    expect bad.exit_code == 1 and bad.stdout == ""
    expect bad.stderr.starts_with("leaflets: line 2 of the map: expected: street NAME")
    for options in [
      "",
      "--leaflets 0",
      "--leaflets 9 --bag 0",
      "--leaflets 9 --helpers -1",
      "--leaflets 9 --minutes 0",
    ] {
      expect run_command("close {options}").exit_code == 2
    }
  })
}

test "a mistake in a team prints no sheets, and has an exit code" with scenarios {
  with_tool(() => {
    write_file("twice", "helper Ann minutes 60\nhelper Bob\nhelper \"Ann\" bag 100\n")
    write_file("empty", "")
    for (file, exit_code, message) in [
      ("twice", u8(1), `line 3 of the team: there's already a helper named "Ann"`),
      ("empty", 1, "the team has no helper. Add a line: helper NAME [minutes N] [bag N]"),
      ("latin", 1, "the team isn't UTF-8 text"),
      ("none", 2, "none: no such file or folder"),
    ] {
      expect run_command("close --leaflets 100 --team {file}")
        == CommandResult { exit_code, stderr: "leaflets: {message}\n" }
    }
  })
}

test "a team can't be given with --helpers" with scenarios {
  with_tool(() => {
    write_file("team", "helper Ann\n")
    run = run_command("- --leaflets 100 --helpers 1 --team team", input: two_roads)
    expect run.exit_code == 2 and run.stdout == "" and run.stderr.contains("--team or --helpers")
  })
}
