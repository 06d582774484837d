// The printed sheet that each helper carries.

import unicode
import unicode/wrapping
import ./directions
import ./effort
import ./plan { Route }
import ./streets { StreetMap }

const page_width = 80
const no_break_space = "\u{a0}"

table label(kind: directions.Kind) -> Str {
  :deliver       => "[ ] DELIVER"
  :walk          => "    walk"
  :busy_crossing => "(!) CROSS"
}

pub fn sheet(map: StreetMap, route: Route, helper: Int, helpers: Int, name: Text?) -> Text {
  var text = "HELPER {helper} OF {helpers}", number = 0
  if name is some(known) { text.add(": {known}") }
  text.add("\n{route.leaflets(map).with_noun("leaflet")}, {kilometres(route.metres(map))}, ")
  text.add("about {hours(route.minutes(map))}\n")
  for index, leg in route.legs {
    place = directions.place_words(map, map.places[leg.from])
    heading = "BAG {index + 1} OF {route.legs.size}: "
    text.add("\n" + paragraph(heading, "Take {leg.leaflets(map).with_noun("leaflet")} at {place}."))
    for direction in directions.for_moves(map, leg.moves) {
      number += 1
      margin = "{number}. ".pad_start(6) + label(direction.kind).pad_end(13)
      text.add(paragraph(margin, direction.words))
    }
  }

  finish = directions.place_words(map, map.places[streets.start])
  text + "\n" + paragraph("DONE: ", "You're back at {finish}.")
}

// Wraps `words` to the page, to the right of a margin that's only written on the first line.
// A distance stays on the same line as its "m".
pub fn paragraph(margin: Str, words: Str) -> Text {
  width = F64(page_width - margin.size)
  tied = words.replace(" m ", "{no_break_space}m ")
  rows = wrapping.at_spaces(tied, width, word => F64(unicode.display_width(word)))
  "{margin}{rows.join("\n" + " ".repeat(margin.size))}\n".replace(no_break_space, " ")
}

pub fn kilometres(metres: Int) -> Text {
  tenths = metres.ceil_div(100)
  "{(tenths / 10).with_commas()}.{tenths % 10} km"
}

pub fn hours(minutes: Int) -> Text {
  rounded = minutes.round_up(effort.rounding_minutes)
  if rounded < 60 { "{rounded} min" } else { "{rounded / 60} h {(rounded % 60).zero_pad(2)} min" }
}
