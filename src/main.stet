import cli
import io
import system
import ./campaign { Amount, Campaign }
import ./map_file
import ./overview
import ./planner
import ./sheets
import ./sidewalks { Sidewalks }

// Plans leaflet rounds on a street map, and prints a turn-by-turn sheet for each helper.
data Options {
  map: cli.FileOrDash,  // the map file, or - for standard input
  leaflets: Amount,     // how many leaflets there are
  helpers: Amount = 1,  // how many people deliver them
  bag: Amount = 250,    // how many leaflets a bag holds
  minutes: Amount?,     // the longest that a helper may be out
  worth: Amount = 100,  // how many metres it's worth walking for one leaflet
}

Options is cli.Cli { map as "MAP", worth as "--worth METRES" }

const page_break = "\u{c}\n"

fn complain(code: u8, message: Str) -> u8 {
  io.report(code, "leaflets: {system.unquoted_line(message)}")
}

fn main() -> u8 {
  options = cli.read<Options>("leaflets") catch e { return cli.report(e) }
  bytes = io.reader_or_stdin(options.map.path()).read_all() catch e {
    return complain(2, e.unquoted())
  }

  text = bytes.utf8() else return complain(1, "the map isn't UTF-8 text")
  map = map_file.parse(text) catch mistake { return complain(1, mistake.words("map")) }
  walks = Sidewalks(map)
  campaign = Campaign {
    leaflets: options.leaflets,
    helpers: options.helpers,
    bag: options.bag,
    worth: options.worth,
    minutes: options.minutes,
  }

  plan = planner.make_plan(walks, campaign)
  if plan.routes.is_empty() {
    for section in overview.left_out(walks.map, plan.selection.left_out) { io.print_error(section) }
    return complain(1, "no street side can be covered with these --leaflets, --bag and --worth")
  }

  var pages: List<Text> = [overview.page(walks.map, campaign, plan)]
  for index, route in plan.routes {
    pages.push(sheets.sheet(walks.map, route, index + 1, plan.routes.size))
  }

  io.write_stdout(pages.join(page_break)) catch e { return complain(3, "the output was lost: {e}") }

  0
}
