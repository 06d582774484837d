# Leaflet Walking Routes

This command plans leaflet rounds for a few helpers. You give it a street map and a number of leaflets. It picks the nearby street sides that are worth covering, divides them among the helpers, and joins them into loops with refills on the way. It then prints a page for the organizer and a turn-by-turn sheet for each helper.

## A first plan

Build the program in this folder, which takes about half a minute.

    stet build -o tmp/leaflets

The file examples/small.txt is a map of two streets.

    junction west 0 0
    junction middle 150 0
    junction head 150 120
    street "High Street" west middle 150 left 20 right 18 no-ads 3 busy
    street "Elm Close" middle head 120 left 12 right 0
    crossing west toward middle
    crossing middle toward west
    start Surgery middle north-west

Ask for a plan for 50 leaflets.

    tmp/leaflets examples/small.txt --leaflets 50

It prints these two pages, with a form feed between them so that the sheet begins a new page on paper.

    LEAFLET PLAN
    It uses 47 of 50 leaflets, on 3 street sides, with 1 of 1 helper. Of 0.6 km on
    foot, 0.5 km is spent delivering.

    Helper  Leaflets  Bags  Distance    Time
         1        47     1    0.6 km  25 min

    LEAFLETS TO PUT OUT
        47 at Surgery (north-west corner of High Street and Elm Close)

    STREETS COVERED
    Street       Sides  Leaflets
    Elm Close        1        12
    High Street      2        35

    HELPER 1 OF 1
    47 leaflets, 0.6 km, about 25 min

    BAG 1 OF 1: Take 47 leaflets at Surgery (north-west corner of High Street and
                Elm Close).
       1. [ ] DELIVER  From here, go north along Elm Close, west side, for 120 m to
                       its end. 12 leaflets, on your left.
       2.     walk     Turn around and go south along Elm Close, west side, for
                       120 m to High Street.
       3. [ ] DELIVER  Turn right and go west along High Street, north side, for
                       150 m to its end. 20 leaflets, on your right.
       4. (!) CROSS    Turn left and cross High Street at the safe crossing, to its
                       south side.
       5. [ ] DELIVER  Turn left and go east along High Street, south side, for
                       150 m to Elm Close. 15 leaflets, on your right. Skip 3 no-ads
                       mailboxes.
       6. (!) CROSS    Turn left and cross High Street at the safe crossing, to its
                       north side.

    DONE: You're back at Surgery (north-west corner of High Street and Elm Close).

For a whole neighborhood, try `tmp/leaflets examples/millbrook.txt --leaflets 3000 --helpers 4`.

## Writing a map

A map is a text file, or `-` for standard input. Its lines can be in any order, and `#` begins a comment. Put a name in double quotes if it has a space, an apostrophe or a backslash.

| Line | Meaning |
|-|-|
| `junction middle 150 0` | This junction is 150 m east and 0 m north of any point that you choose. |
| `street "High Street" west middle 150 left 20 right 18` | This *block* joins two junctions, is 150 m long, and has 20 and 18 mailboxes on its two *sides*. Left and right are as seen from the first junction. |
| `crossing middle toward west` | There's a safe crossing at middle, over the block that leads to west. |
| `start Surgery middle north-west` | Every route begins and ends at this corner of this junction. |
| `refill Bakery middle south` | A box of leaflets can be left at this corner. |

Write `no-ads 3` after a side's mailboxes if three of them refuse advertising. A block is taken to be straight, so add a junction at a sharp bend, and wherever a crossing or a box is in the middle of a block.

A quiet street can be crossed at either end of any block. If you write `busy` after a block's mailboxes, it's crossed only at a `crossing`. Busy roads need some care:

- A street that meets a busy road has to share a junction with it. If one passes over the other, end either one's line with `bridge` and the streets that it passes, as in `bridge "Canal Walk" "Mill Lane"`.
- If a busy road goes on past the edge of your map, draw it to a short block beyond the last street that it meets.
- A map is refused if a street lies in the 20 m straight on from a busy road's dead end. If the road really ends there, make its last few metres a block that isn't busy, which helpers may then cross.

## Writing a team

A team file has a line for each helper, with quotes and comments as in a map. No name can be empty or repeated.

    helper Ann minutes 120 bag 100
    helper "Mr O'Neill" bag 400
    helper Cy

`minutes` and `bag` are optional, and go in that order. They replace `--minutes` and `--bag` for that helper, upward or downward. Each sheet has its helper's name, and the organizer's page names anyone who gets no route. To try this team, add `--team examples/team.txt`.

## Options

| Option | Default | What it sets |
|-|-|-|
| `--leaflets N` | required | How many leaflets there are. |
| `--helpers N` | 1 | How many people deliver them. |
| `--team FILE` | none | Who the helpers are, in place of `--helpers`. |
| `--bag N` | 250 | How many leaflets a bag holds. |
| `--minutes N` | no limit | How long a helper may be out. |
| `--rest N` | no rests | How many minutes a rest lasts, from 1 to 120. |
| `--worth METRES` | 100 | How far it's worth walking for one leaflet. |

**`--minutes`** limits the time as it's printed, rounded up to five minutes, so 32 minutes' work doesn't fit in 34. When there's time for everything, the work is shared so that the last helper finishes soon. When there isn't, fewer sides are covered. Either way, near and crowded sides are preferred.

**`--rest`** gives one rest on each route of more than three hours. It follows the first step by which half of that helper's leaflets are delivered, and it counts toward their time and their limit.

**`--worth`** leaves out thin streets. With `--worth 10`, a side of 100 m needs at least 10 leaflets. For a side that's away from the rest of the plan, the walk there and back counts too, unless the sides that it leads to make up for it. So by default, five houses beyond 2 km of empty lane are passed over, and an estate of ninety there is covered.

The organizer's page lists the sides that are left out, and why, unless it's only for lack of leaflets. If nothing can be covered, those reasons go to standard error. The exit code is 1 in that case or for a mistake in the map or the team, 2 for bad options or an unreadable file, and 3 if the output was lost.

## Limits

- **The map is believed about busy roads and bridges.** If a busy road goes on farther than it's drawn, or a `bridge` is really a junction, a helper may be sent over it without warning.
- **More time can give fewer leaflets,** since the search doesn't promise the best plan. On 600 random maps of hamlets, a longer limit lost over a fifth on 8, and never over half. A plan that would only just fit may also be missed. If helpers come home early, try a slightly shorter or longer limit.
- **Hamlets that only pay together may be missed** beyond a fork or a busy block, or when time or leaflets are short.
- **Some runs are slow.** Millbrook takes one to three seconds. A town of 20,000 blocks can take a minute, with 30,000 leaflets, short days or a very low `--worth`. A team with `--minutes` can take twice as long, and if there are no houses by the start, its short day may take as long to plan as one with no limit. Memory grows with the square of the sides chosen: 30,000 leaflets need 90 MB, or 1 GB with very small bags, and 400,000 need 10 GB.

## What's proved, checked and tested

The numbers are those of the rules in NOTES.md, which also defines the terms.

### Proved

The proofs run from the map, once it's been read, to the finished plan. They rely on Stet's libraries, and don't show that the program never stops with a panic.

- Each chosen side is delivered exactly once, and no other side is (1).
- Each route is one unbroken walk from the start and back, which crosses busy roads only at listed crossings, and never steps over a road at a corner (2, 3).
- Each bag is filled with just what's needed until the next refill, and that fits in that helper's bag (4). Mailboxes that refuse advertising aren't counted (5).
- The plan needs no more leaflets or helpers than there are (6), and no chosen side is longer than `--worth` times its leaflets.
- An eligible side that adjoins the plan is covered, unless too few leaflets are left or nobody has time for it (7).
- Every side that takes leaflets is covered, or is given one reason, or needs more leaflets than are left over. The reason is true, except that for "too long a walk" it's only proved that the side doesn't adjoin the plan (8).
- In a map that's accepted, no street meets a busy road without a junction or a bridge that excuses it, or lies in the 20 m beyond its dead end (9, 10).
- A sheet has a rest just when one is due, and it comes halfway through the leaflets. The helper's minutes include just that rest, and the sheet and the organizer's table show the same time (12, 13).

### Checked on every run

Before anything is printed, src/rules.stet checks the plan against rules 1 to 4, 6 and 11, and the program stops if one is broken. That nobody is out for longer than their limit (11) rests on this check. It's proved that a plan which passes keeps to the limits, but only tested that the search always finds such a plan.

### Only tested

- Reading maps, teams and options is only tested, as are the messages for mistakes, and giving each helper their own limits or the usual ones.
- The proofs take some geometry as given: the order of the roads around a junction, which side a sidewalk is on and keeps to, and which roads go on off the map. That's only tested, and so is that sidewalks with no road between them do meet.
- The printed pages are only tested, including each step's count of leaflets and the rounding of times. Simulated helpers who know only the map's text follow the sheets around random towns, and what they deliver is compared with the organizer's page.
- It's only tested that a side's reason is the first that's true of it, and that a walk which is called too long really is.
- The promises about quiet roads and longer limits (14 to 16) are tested on random maps and teams.
- The quality of the plan is only tested: that near and crowded sides come first, that routes are short and evenly shared, and that short time is well used.

## Changing the program

Run `stet test` as you work. A change has to pass .ci/run, which runs all the proofs and tests, and takes up to ten minutes. `stet release` also proves and tests before it builds, so it's about as slow.

| Job | Modules in src/ |
|-|-|
| Reading the input | main, map_file, busy_roads, team_file, line_format |
| The map, the helpers and their time | streets, sidewalks, corners, compass, distances, campaign, effort, free_time |
| Steering the search (begin here) | planner, fitting, drafts, openings |
| Choosing sides | selection, areas, estates, reasons |
| Sharing them out as routes | rounds, first_rounds, annealing, dealing, refills, routing, plan |
| Printing | overview, sheets, directions |

The spec functions, terms.stet, rules.stet and the tests' own models, such as survey, walker, audit and slow_terms, repeat the program on purpose. Keep them apart from the code that they check. The tests in src/end_to_end/ run the whole command, and the scripts in test/ run the built program, mostly on very large maps.
