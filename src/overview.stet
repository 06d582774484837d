// The organizer's page: who does how much, which boxes to stock, and which streets are covered.

import unicode
import ./campaign { Campaign }
import ./directions
import ./plan { Plan, Route }
import ./reasons { LeftOut, Obstacle }
import ./sheets { hours, kilometres, paragraph }
import ./streets { Side, StreetMap }

table explanation(obstacle: Obstacle) -> Str {
  :unreachable     => "There's no safe walk from the start. Is a crossing missing from the map?"
  :more_than_a_bag => "One side needs more than a bag. Split it with a junction, or raise --bag."
  :too_sparse      => "The mailboxes are too far apart. Raise --worth to consider them."
  :no_time         => "Nobody has time for them. Add helpers, or give them longer."
  :too_far         => "The walk to reach them is too long. Raise --worth to consider them."
}

pub fn page(map: StreetMap, campaign: Campaign, plan: Plan) -> Text {
  var sections: List<Text> = [
    totals(map, campaign, plan),
    helper_table(map, campaign, plan) + idle_members(campaign, plan),
    boxes(map, plan),
    "STREETS COVERED\n" + street_table(map, plan.selection.chosen),
  ]

  sections.append(left_out(map, plan.selection.left_out))
  sections.join("\n")
}

fn totals(map: StreetMap, campaign: Campaign, plan: Plan) -> Text {
  chosen = plan.selection.chosen
  used = plan.routes.sum(route => route.leaflets(map))
  metres = plan.routes.sum(route => route.metres(map))
  delivering = chosen.sum(side => Int(map.blocks[side.block].metres))
  words = "It uses {used.with_commas()} of {campaign.leaflets.with_noun("leaflet")}, "
    + "on {chosen.size.with_noun("street side")}, "
    + "with {plan.routes.size.with_commas()} of {campaign.helpers.with_noun("helper")}. "
    + "Of {kilometres(metres)} on foot, {kilometres(delivering)} is spent delivering."
  "LEAFLET PLAN\n" + paragraph("", words)
}

fn helper_table(map: StreetMap, campaign: Campaign, plan: Plan) -> Text {
  var rows: List<List<Text>> = [["Helper", "Leaflets", "Bags", "Distance", "Time"]]
  for index, route in plan.routes { rows.push(helper_row(map, campaign, route, index + 1)) }

  unicode.format_table(rows, [
    if campaign.name_of(0) is none { :right } else { :left },
    :right,
    :right,
    :right,
    :right,
  ])
}

fn helper_row(map: StreetMap, campaign: Campaign, route: Route, number: Int) -> List<Text> {
  // The table has the same time as the head of the helper's sheet.
  claim result.size == 5 and sheets.totals(map, campaign, route).ends_with("about {result[4]}\n")

  [
    campaign.name_of(route.helper) else "{number}",
    route.leaflets(map).with_commas(),
    route.legs.size.with_commas(),
    kilometres(route.metres(map)),
    hours(route.minutes(map, campaign)),
  ]
}

fn idle_members(campaign: Campaign, plan: Plan) -> Text {
  var text = ""
  for helper, member in campaign.team {
    if member.name is some(name) and plan.routes.all(route => route.helper != helper) {
      text.add("No route for {name}.\n")
    }
  }

  text
}

fn boxes(map: StreetMap, plan: Plan) -> Text {
  var stock = List.filled(map.places.size, 0), text = "LEAFLETS TO PUT OUT\n"
  for leg in plan.legs() { stock[leg.from] += leg.leaflets(map) }

  for number, leaflets in stock {
    if leaflets == 0 { continue }
    margin = "{leaflets.with_commas().pad_start(6)} at "
    text.add(paragraph(margin, directions.place_words(map, map.places[number])))
  }

  text
}

// A section for each reason that some sides couldn't be chosen.
pub fn left_out(map: StreetMap, all: [LeftOut]) -> List<Text> {
  Obstacle.all.filter_map(obstacle => {
    sides = all.filter(one => one.obstacle == obstacle).map(one => one.side)
    if sides.is_empty() { return none }
    paragraph("LEFT OUT: ", explanation(obstacle)) + street_table(map, sides)
  })
}

fn street_table(map: StreetMap, sides: [Side]) -> Text {
  var rows = List<List<Text>>()
  for street, group in sides.group_by(side => map.blocks[side.block].street) {
    leaflets = map.leaflets_for(group)
    rows.push([street, group.size.with_commas(), leaflets.with_commas()])
  }

  rows.sort()
  rows.insert(0, ["Street", "Sides", "Leaflets"])
  unicode.format_table(rows, [:left, :right, :right])
}
