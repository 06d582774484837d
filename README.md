# Leaflet Walking Routes

A command that plans leaflet rounds. Given a street map, it picks the nearby street sides that are worth covering, divides them among the helpers, and joins them into loops with refills on the way. It prints a page for the organizer and a turn-by-turn sheet for each helper, with a form feed between them.

## Running it

    stet release -o out/leaflets
    out/leaflets examples/millbrook.txt --leaflets 3000 --helpers 4

| Option | Default | Meaning |
|-|-|-|
| `--leaflets N` | | How many leaflets there are. |
| `--helpers N` | 1 | How many people deliver them. |
| `--team FILE` | | Names the helpers, in place of `--helpers`. See below. |
| `--bag N` | 250 | How many leaflets a bag holds. |
| `--minutes N` | no limit | The longest that a helper may be out. |
| `--rest N` | no rests | The minutes of rest, from 1 to 120, on a route of over three hours. See below. |
| `--worth METRES` | 100 | How far it's worth walking for one leaflet. Lower it to leave out thin streets. See below. |

The organizer's page says how long each helper will take, how many leaflets to put in each box, which streets are covered, and which couldn't be and why: there's no safe walk, a side needs more than a bag, its mailboxes are too far apart, nobody has time for it, or the walk to reach it is too long. An eligible side (see below) that needs more leaflets than are left over isn't listed. If nothing can be covered, the reasons go to standard error.

The same map and options always give the same sheets. The exit code is 1 if the map or the team has a mistake or nothing can be covered, 2 for bad options or an unreadable file, and 3 if the output was lost.

The example takes about a second, and 30,000 leaflets in a town of 20,000 blocks take about 20. That town can take as long with few leaflets, if `--worth` is so low that most of its sides are tried and passed over. Memory grows with the square of the sides chosen: 30,000 leaflets need 90 MB, and 400,000 need 10 GB. When time is short, the example takes up to three seconds, and that town takes 40 helpers up to a minute. Very small bags spread the work over more of the town, which can then need 1 GB. A team with `--minutes` can take twice as long, since its plan without that option is tried first, unless that plainly won't fit. If no houses adjoin the start, that's harder to tell, and a very short day may take as long to plan as one with no limit.

## A team, and its time

A team file has a line for each helper. Quotes, comments and blank lines are as in a map.

    helper Ann minutes 120 bag 100
    helper "Mr O'Neill" bag 400
    helper Cy

`minutes` and `bag` are optional, in that order, and run from 1 to 1,000,000,000. They override `--minutes` and `--bag` for that helper, upward or downward. No name can be empty or repeated.

    out/leaflets examples/millbrook.txt --leaflets 3000 --team examples/team.txt --minutes 180

    Helper      Leaflets  Bags  Distance        Time
    Ann              310     4    2.8 km  2 h 00 min
    Mr O'Neill       552     2    3.0 km  3 h 00 min
    Cy               520     3    3.6 km  3 h 00 min

Each sheet has its helper's name. Anyone who gets no sheet has a line under the table, as in `No route for Cy.`

- A time is printed rounded up to five minutes, and that may equal the limit but not exceed it. So 32 minutes' work doesn't fit in 34.
- When there's time for everything, the work is shared so that the last helper finishes soon. When there isn't, fewer sides are covered, and near and crowded ones are still preferred.
- A helper *has time for* a side if it fits their bag, and they could add it to their route within their limit as one more bag, filled at the start, by the shortest safe walks there and back. That includes a helper with no route.
- If, without `--minutes`, everyone to whom it would apply keeps within it, adding it changes no sheet. That holds for a team too, whatever their bags, own limits and rests. A side that isn't worth its walk is then listed under "Nobody has time" if that's true as well.

### If you give the helpers longer

More time doesn't turn a plan into no plan. Unless the plan with no limit fits anyway, there's a plan only if the helpers have time for an *opening*, which is one side, or a few, that are worth their walk from the start. The openings that are tried don't depend on the limits. They aren't every possible set of sides, so where no side is worth its walk alone, a plan that would only just fit may be missed. NOTES.md has one corner where this promise isn't certain.

More time can still give fewer leaflets, since the search doesn't promise the best plan:
- Near mailboxes count for more, so it may prefer fewer leaflets nearby to more far away.
- It may spend the extra time on part of a distant estate, find that the part doesn't pay, and give it up without winning back all that made room for it. Hamlets that only pay together are the likeliest to be lost.
- An estate that's left out altogether is tried again with first call on the time, but only if it has at least a quarter as many leaflets as the plan. The three largest are tried, and then all of them together.

There's no fixed bound on the loss. On 600 random maps of hamlets along lanes, tried at every five minutes, a longer limit lost over a fifth of the leaflets on 8 maps, and none lost over half. If helpers come home early, try a slightly shorter or longer limit.

## Rests

With `--rest N`, a helper whose route takes more than three hours, before the rest is counted, gets one rest. Exactly three hours gets none. It's a numbered step, directly after the first DELIVER step by whose end that helper has delivered at least half of their leaflets.

       1. [ ] DELIVER  From here, go east along Top Road, north side, for 2,000 m to
                       Hill Road. 200 leaflets, on your left.
       2.     REST     Stop here for 90 min.
       3. [ ] DELIVER  Turn right and go south along Hill Road, east side, for
                       1,000 m to Low Road. 100 leaflets, on your left.

- The rest is part of the helper's time, in the organizer's table and on the sheet. It's added before the time is rounded up, so 181 minutes and a rest of 7 print as 3 h 10 min.
- So it counts toward `--minutes` or a helper's own limit, and toward whether they have time for a side. With `--rest 20`, a limit of 240 leaves 220 minutes for the route, and any limit from 180 to 204 leaves three hours with no rest.
- If nobody has a limit, rests change no route.

## What `--worth` means

A street side is *eligible* if it takes at least one leaflet, can be reached safely, fits in somebody's bag, and is no longer than `--worth` times its leaflets. So with `--worth 10`, a side of 100 m needs 10 leaflets or more. Only eligible sides are covered, and near and crowded ones are preferred.

- A side *adjoins the plan* if one of its ends is at the start or at an end of a covered side, or just over allowed crossings at that junction. An eligible side that adjoins the plan is always covered if the leaflets left over are enough for it and some helper has time for it, even where the helper has to walk back along it.
- Any other side can only be reached along uncovered ones, so the walk out to it from the plan, and the walk back, are added to its length. If that comes to more than `--worth` times its leaflets, it's passed over, unless the sides that it leads to make up for it. With the default, five houses beyond 2 km of empty lane are passed over, and an estate of ninety there is covered, whatever lies up other lanes.
- With no time limit and leaflets to spare, a plan never stops short on a quiet road without forks where going on would pay. It pays if the eligible sides, from the start or the last covered block up to some later junction, are together worth at least the walk to that junction and back, plus 20 m for crossing over.
- Elsewhere, hamlets that only pay together may still be missed: if a fork or a busy block lies between them or on the uncovered way to them, even a fork into an empty lane, or if time or leaflets are short.

`--worth` only chooses the sides. It's no limit on the routes, which also have crossings, refills and doubling back.

## The map

A map is a text file, or `-` for standard input. Its lines can be in any order. A name with a space, an apostrophe or a backslash goes in double quotes, where `\"` stands for a double quote and `\\` for one backslash. Every other backslash is kept. An apostrophe or a backslash that's outside both double quotes and comments is refused, and so is a name in single quotes.

    # Each junction has a name, and its position in whole metres east and north of any point.
    junction west 0 0
    junction middle 150 0
    junction east 300 0
    junction head 150 120

    # A street has a line for each block: its two junctions, its length in metres, and its mailboxes.
    # Left and right are as seen from the first junction. Here 3 of the 18 refuse advertising.
    street "High Street" west middle 150 left 20 right 18 no-ads 3 busy
    street "High Street" middle east 150 left 22 right 16 busy
    street "Elm Close" middle head 120 left 12 no-ads 2 right 9

    # There's a safe crossing at middle, over the block that leads toward east.
    crossing middle toward east

    # The start and the places for refill boxes each have a name, a junction and a corner of it.
    start Surgery middle north-west
    refill Bakery middle south

With `--leaflets 60 --bag 40`, that map's sheet begins:

    HELPER 1 OF 1
    58 leaflets, 1.0 km, about 35 min

    BAG 1 OF 2: Take 20 leaflets at Surgery (north-west corner of High Street and
                Elm Close).
       1. [ ] DELIVER  From here, go west along High Street, north side, for 150 m
                       to its end. 20 leaflets, on your right.
       2.     walk     Turn around and go east along High Street, north side, for
                       150 m to Elm Close.

    BAG 2 OF 2: Take 38 leaflets at Surgery (north-west corner of High Street and
                Elm Close).
       3.     walk     From here, cross Elm Close to the north-east corner.
       4. [ ] DELIVER  Keep straight on and go east along High Street, north side,
                       for 150 m to its end. 22 leaflets, on your left.
       5.     walk     Turn around and go west along High Street, north side, for
                       150 m to Elm Close.
       6. (!) CROSS    Turn left and cross High Street at the safe crossing, to the
                       south-east corner.

- A block is taken to be straight, so add a junction at a sharp bend, and at a crossing or a box in the middle of a block.
- A block's length can't be less than half the straight line between its junctions. Exactly half is accepted, and so is any greater length.
- A quiet street can be crossed at either end of any block, and a `busy` one only at a `crossing`.
- Two blocks *clash* if they cross or touch without sharing a junction, and one of them is busy. The map is then refused, unless one of the two excuses that clash with `bridge` at the end of its line. `bridge "Canal Walk" "Mill Lane"` says that the block passes over or under those streets, which have to be on the map, and excuses its clashes with them alone. `bridge` with no names excuses a clash only if it's that block's only one, counting those that another bridge excuses.
- Where a busy block ends at a junction that no other block has, it's taken to go straight on for 20 m. If any other block crosses or touches that stretch, exactly 20 m included, the map is refused, and `bridge` doesn't excuse it. Streets that are farther off are believed, so a helper may be sent along one to the road's other side.
- If a busy road really does end that near a street, add a junction a few metres before its end, and leave `busy` off the last block. Helpers may then cross that block, as they would any quiet street.
- If a busy road carries on past the edge of your map, draw it to a short block beyond the last street that it meets. Otherwise it may be taken to end, or to turn into another street, and a route may pass where it would have gone on.

## What's proved, checked and tested

The numbers are those of the rules in NOTES.md. The proofs run from the map, once it's been read, to the finished plan. That the printed directions and tables match that plan is only tested. The proofs are about runs that give a plan, and don't show that the program never stops with a panic. They rely on the claims of Stet's own libraries.

They also take the map as it's drawn. If a busy road goes on farther than the map shows, or a `bridge` is really a junction, a route may still lead over it. See "The map" above.

**Proved of the routes,** without leaning on the check below (`unchecked_plan` in src/planner.stet)
- Each chosen side is delivered exactly once, and no other side is (1).
- Each route is one unbroken walk from the start and back, through the places where it refills (2).
- A busy road is crossed only at a listed crossing (3).
- No stretch between refills needs more than that helper's own bag holds (4), and the number that's worked out for each bag is just what its stretch needs.
- There are no more routes than helpers, and no helper has two (6).

That walking along a side keeps to that side (`Move.to`) is only tested.

**Proved of the corners** (`no_road_is_stepped_over` in src/sidewalks.stet)
- Where a walk goes on from one sidewalk to another, or to or from a place, the two are at the same junction and no road lies between them, whatever the angles (2, 3). That counts every block that ends at the junction.

The order of the roads around a junction, the hand that a sidewalk is on, and which roads are taken to go on off the map are only tested. So is the converse, that sidewalks with no road between them do meet.

**Proved of the choice of sides** (`unchecked_plan`, in the terms of src/selection.stet), given those corners
- A side's count of leaflets is its mailboxes less those that refuse advertising (5).
- Each chosen side takes leaflets, fits in somebody's bag and is no longer than `--worth` times its leaflets, and together they need no more leaflets than there are (4, 6).
- An eligible side that adjoins the plan is chosen, unless it needs more leaflets than are left over, or nobody has time for it (7).
- Every side that takes leaflets is chosen, or is given a reason, or needs more leaflets than are left over. No side has two reasons, or has one and is chosen too (8).
- A side that's listed for having no safe walk has none. One that's listed for needing more than a bag fits nobody's.
- A side that's listed because its mailboxes are too far apart fits in a bag, and is longer than `--worth` times its leaflets.
- A side that's listed for time, or for too long a walk, fits in a bag, is no longer than `--worth` times its leaflets, and needs no more leaflets than are left over.
- If it's listed for time, no helper could add it to their route as one more bag, by any safe walks from the start and back, counting any rest (8). Other routes might still have had room for it.
- If it's listed for too long a walk, it doesn't adjoin the plan. That the walk really is too long is only tested.

**Proved of each sheet** (`entries_for` in src/sheets.stet and `helper_row` in src/overview.stet)
- Its steps have one rest if that helper is given rests and the route takes more than three hours, and otherwise none. The minutes that are worked out for the helper are the route's, plus just the rest that's among those steps (12).
- The rest comes directly after the first step by whose end at least half of the sheet's leaflets are delivered.
- The sheet's line of totals has the same time as the helper's row of the organizer's table (13).

That the time shown is those minutes, rounded up to five, is only tested (11, 12). So are counting each step's leaflets, and laying out the pages.

**Proved of every map that's accepted** (`parse` in src/map_file.stet), taking each block as a straight line
- Where a block shares any point with a busy block, and they share no junction, one of them is a bridge that names the other's street, or is a bridge with no names and no other clash (9).
- No other block has a point in the 20 m straight on from a busy block's dead end, at any angle (10). A dead end is a junction that's been read as having just one block, so a T with a quiet street isn't one.

That a map is refused only if it breaks a rule, and whatever the order of its lines, is only tested.

**Also checked on every run.** Before anything is printed, src/rules.stet checks the finished plan against rules 1 to 4, 6 and 11, and the program stops if it fails. It uses the same corners as the planner. That nobody's route takes longer than their own limit (11) rests on this check. It's proved that a plan which passes it keeps to the limits, counting every walk, crossing, leaflet and refill, and any rest. That the search always gives such a plan is only tested.

**Only tested**
- Reading the map's names, numbers, bridges and crossings, refusing a length that's too short or an unquoted apostrophe or backslash, and the messages for mistakes. Reading the team, and giving each helper their own limits or the usual ones, and the rest from `--rest`.
- The printed pages. A simulated helper, who knows only the map's text and measures its angles, follows the sheets around random towns with various `--worth`, `--minutes`, `--rest` and teams. Some are grids, and some have bends, forks, diagonals, bridges and junctions of many streets. Each direction has to be true, and to lead to just one place. Each helper's leaflets, bags, distance, rest and time, and the STREETS COVERED and LEFT OUT tables, are then compared with what was delivered, and so are the reasons when nothing can be covered. That tests rules 1 to 8 and 11 to 13. The whole plan's distances and the descriptions of places have only examples.
- That near and crowded sides come first. That a side has a safe walk if it's listed for some other reason than having none. That somebody does have time for a side whose walk is said to be too long.
- Which distant sides are worth the walk. With leaflets to spare, a group of sides that adjoin one another is never passed over on random towns if it's worth the walk, and on random dead-end lanes no empty road is walked unless the houses beyond it pay for it. On random quiet roads without forks, no plan stops short where going on would pay (14). Other groups that only pay together, or part of one when leaflets are short, are found by a search that may miss some. So is the part of an estate that pays when time is short, which has only examples.
- That a `--minutes` which is kept anyway changes no sheet (15), on random towns and teams, and for the example team. That more time never turns a plan into no plan (16), by raising `--minutes` and helpers' own limits step by step on random hamlets. That a few houses nearby don't displace a large estate, and a distant estate doesn't cost a near hamlet, on random maps with one of each.
- That routes are short and evenly shared. They're found by a search that doesn't promise the very best. Short rounds and the moments to refill are compared with trying every possibility.
- That short time is well used. Four helpers deliver at least 2,000 of Millbrook's leaflets in three hours, and on the tests' smallest towns, teams that have just enough time for everything leave nothing out. That isn't promised: a team's plan that would only just fit may lose some sides, even on a small map.
