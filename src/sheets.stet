// The printed sheet that each helper carries.

import unicode
import unicode/wrapping
import ./campaign { Campaign, Rest }
import ./directions { Direction }
import ./effort
import ./plan { Route }
import ./streets { StreetMap }

const page_width = 80
const no_break_space = "\u{a0}"

// One paragraph of a sheet. A bag is given by the index of its leg.
type Entry = bag(Size) | direction(Direction) | rest(Rest)

table label(kind: directions.Kind) -> Str {
  :deliver       => "[ ] DELIVER"
  :walk          => "    walk"
  :busy_crossing => "(!) CROSS"
}

// Sheets are numbered from 1, among the helpers who have a route.
pub fn sheet(
  map: StreetMap,
  campaign: Campaign,
  route: Route,
  sheet_number: Int,
  sheet_count: Int,
) -> Text {
  var text = "HELPER {sheet_number} OF {sheet_count}", step_number = 0
  if campaign.name_of(route.helper) is some(name) { text.add(": {name}") }
  text.add("\n" + totals(map, campaign, route))
  for entry in entries_for(map, campaign, route) {
    if entry is not :bag(_) { step_number += 1 }
    text.add(match entry {
      :bag(index) => "\n" + bag_heading(map, route, index)
      :direction(direction) => step(step_number, label(direction.kind), direction.words)
      :rest(minutes) => step(step_number, "    REST", "Stop here for {minutes} min.")
    })
  }

  finish = directions.place_words(map, map.places[streets.start])
  text + "\n" + paragraph("DONE: ", "You're back at {finish}.")
}

// The line under a sheet's title.
pub fn totals(map: StreetMap, campaign: Campaign, route: Route) -> Text {
  "{route.leaflets(map).with_noun("leaflet")}, {kilometres(route.metres(map))}, "
    + "about {hours(route.minutes(map, campaign))}\n"
}

fn entries_for(map: StreetMap, campaign: Campaign, route: Route) -> List<Entry> {
  // There's one rest if there are rests and the route takes over three hours, and otherwise none.
  claim result.count(entry => entry is :rest(_)) == Int(
    campaign.limits_of(route.helper).rest is not none and route.milliseconds(map) > 3 * 3_600_000
  )

  // The helper's time includes just the rest that's on the sheet.
  claim route.minutes(map, campaign)
    == route.milliseconds(map).ceil_div(60_000) + result.sum(entry => entry.minutes_of_rest())

  // The rest comes straight after the entry that first reaches half of the leaflets.
  claim every at, entry in result {
    if entry is :rest(_) { is_halfway(result, at - 1) }
  }

  var entries = List<Entry>()
  for index, leg in route.legs {
    invariant every entry in entries { entry is not :rest(_) }

    entries.push(:bag(index))
    entries.append(directions.for_moves(map, leg.moves).map(direction => :direction(direction)))
  }

  if route.rest(map, campaign) is some(minutes) {
    entries.insert(halfway(entries) + 1, :rest(minutes))
  }

  entries
}

// The first entry by whose end at least half of the leaflets have been delivered.
fn halfway(entries: [Entry]) -> Size {
  claim is_halfway(entries, result)

  total = entries.sum(entry => entry.leaflets())
  var delivered = 0
  for at, entry in entries {
    invariant delivered == leaflets_in(entries[..at])

    delivered += entry.leaflets()
    if 2 * delivered >= total { return at }
  }

  panic("a route has at least one bag")
}

fn Entry.leaflets(self) -> Int {
  if self is :direction(direction) { direction.leaflets } else { 0 }
}

spec fn leaflets_in(entries: [Entry]) -> Int { entries.sum(entry => entry.leaflets()) }

spec fn is_half_done(entries: [Entry], last: Int) -> Bool {
  0 <= last < entries.size and 2 * leaflets_in(entries[..last + 1]) >= leaflets_in(entries)
}

spec fn is_halfway(entries: [Entry], at: Int) -> Bool {
  is_half_done(entries, at) and every earlier in 0..at { not is_half_done(entries, earlier) }
}

spec fn Entry.minutes_of_rest(self) -> Int {
  if self is :rest(minutes) { minutes } else { 0 }
}

fn bag_heading(map: StreetMap, route: Route, index: Size) -> Text {
  leg = route.legs[index]
  place = directions.place_words(map, map.places[leg.from])
  margin = "BAG {index + 1} OF {route.legs.size}: "
  paragraph(margin, "Take {leg.leaflets(map).with_noun("leaflet")} at {place}.")
}

fn step(number: Int, action: Str, words: Str) -> Text {
  paragraph("{number}. ".pad_start(6) + action.pad_end(13), words)
}

// Wraps `words` to the page, to the right of a margin that's only written on the first line.
// A distance stays on the same line as its "m".
pub fn paragraph(margin: Str, words: Str) -> Text {
  width = F64(page_width - margin.size)
  tied = words.replace(" m ", "{no_break_space}m ")
  rows = wrapping.at_spaces(tied, width, word => F64(unicode.display_width(word)))
  "{margin}{rows.join("\n" + " ".repeat(margin.size))}\n".replace(no_break_space, " ")
}

pub fn kilometres(metres: Int) -> Text {
  tenths = metres.ceil_div(100)
  "{(tenths / 10).with_commas()}.{tenths % 10} km"
}

pub fn hours(minutes: Int) -> Text {
  rounded = minutes.round_up(effort.rounding_minutes)
  if rounded < 60 { "{rounded} min" } else { "{rounded / 60} h {(rounded % 60).zero_pad(2)} min" }
}
