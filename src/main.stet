import cli
import io
import system
import ./campaign { Amount, Campaign, Member, Rest, anybody }
import ./line_format { Mistake }
import ./map_file
import ./overview
import ./planner
import ./sheets
import ./sidewalks { Sidewalks }
import ./streets { StreetMap }
import ./team_file

// Plans leaflet rounds on a street map, and prints a turn-by-turn sheet for each helper.
data Options {
  map: cli.FileOrDash,  // the map file, or - for standard input
  leaflets: Amount,     // how many leaflets there are
  helpers: Amount?,     // how many people deliver them (default: 1)
  team: cli.File?,      // a file that names the helpers, with their own minutes and bags
  bag: Amount = 250,    // how many leaflets a bag holds
  minutes: Amount?,     // the longest that a helper may be out
  rest: Rest?,          // the minutes of rest on a route of over three hours
  worth: Amount = 100,  // how many metres it's worth walking for one leaflet
} where helpers is none or team is none, "give either --team or --helpers, and not both"

Options is cli.Cli {
  map as "MAP", team as "--team FILE", worth as "--worth METRES"
}

const page_break = "\u{c}\n"

fn complain(code: u8, message: Str) -> u8 {
  io.report(code, "leaflets: {system.unquoted_line(message)}")
}

// A mistake in one of the input files.
data Refusal { message: Text }

fn read_inputs(options: Options) -> (StreetMap, Campaign) {
  map_bytes = io.reader_or_stdin(options.map.path()).read_all()
  team: List<Member> = if options.team is some(file) {
    parse_file("team", io.read(file.path()), team_file.parse)
  } else {
    [anybody]
  }

  campaign = Campaign {
    leaflets: options.leaflets,
    helpers: options.helpers else team.size,
    bag: options.bag,
    worth: options.worth,
    minutes: options.minutes,
    rest: options.rest,
    team,
  }

  (parse_file("map", map_bytes, map_file.parse), campaign)
}

fn parse_file<T>(kind: Str, bytes: [u8], parse: fn(Str) -> T fails Mistake) -> T {
  text = bytes.utf8() else fail Refusal { message: "the {kind} isn't UTF-8 text" }
  parse(text) catch mistake { fail Refusal { message: mistake.words(kind) } }
}

fn main() -> u8 {
  options = cli.read<Options>("leaflets") catch e { return cli.report(e) }
  (map, campaign) = read_inputs(options) catch e {
    return match e {
      Refusal(refusal) => complain(1, refusal.message)
      io.Error(unreadable) => complain(2, unreadable.unquoted())
    }
  }

  walks = Sidewalks(map)
  plan = planner.make_plan(walks, campaign)
  if plan.routes.is_empty() {
    for section in overview.left_out(walks.map, plan.selection.left_out) { io.print_error(section) }
    causes = if campaign.has_time_limit() {
      "--leaflets, --bag, --worth and time limits"
    } else {
      "--leaflets, --bag and --worth"
    }

    return complain(1, "no street side can be covered with these {causes}")
  }

  var pages: List<Text> = [overview.page(walks.map, campaign, plan)]
  for index, route in plan.routes {
    pages.push(sheets.sheet(walks.map, campaign, route, index + 1, plan.routes.size))
  }

  io.write_stdout(pages.join(page_break)) catch e { return complain(3, "the output was lost: {e}") }

  0
}
