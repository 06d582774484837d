# Notes

## Rules that must always hold
1. Each chosen street side gets its leaflets exactly once, however often it's walked, and no other side gets any.
2. Each helper's route is one unbroken walk that leaves from the start and comes back to it.
3. Nobody is sent across a busy road, except at a listed crossing.
4. Nobody runs out: no stretch between refills needs more leaflets than that helper's own bag holds.
5. No leaflet is counted for a mailbox that refuses advertising.
6. The plan never needs more leaflets or more helpers than there are.
7. An eligible side that adjoins the plan is never left uncovered if the leaflets left over are enough for it and some helper has time for it, even where the helper has to walk back along it.
8. Every side that takes leaflets is covered, or needs more leaflets than are left over, or is listed once under the first reason that's true of it: no safe walk, more than a bag, mailboxes too far apart, nobody has time, too long a walk. So no side is listed for time while some helper has time for it.
9. No map is accepted in which a street runs into a busy road without a junction, unless a bridge excuses that very clash.
10. No map is accepted in which a street passes across the 20 m beyond a busy road's dead end.
11. Nobody's route takes longer than their own limit, counting every walk, crossing, leaflet and refill, any rest, and the way back. It's the time as printed, rounded up to five minutes, that counts.
12. A sheet has at most one rest, and the time shown includes it exactly when the sheet has it.
13. The organizer's table and the sheet always show the same time for a helper.
14. With no time limit and leaflets to spare, no plan stops short on a quiet road without forks where going on would pay. It pays if the eligible sides, from the start or the last covered block up to some later junction, are together worth at least the walk to that junction and back, plus 20 m for crossing over.
15. A `--minutes` that the plan keeps within anyway changes no sheet, with or without a team, whatever their bags, own limits and rests.
16. Giving the helpers longer never turns a plan into no plan. That's worth sometimes withholding a plan that would only just fit. Where this clashes with rule 15, rule 15 wins. That could happen if a team's plan only just fits `--minutes`, and raising one helper's own limit changes it so that it doesn't.

A side is *eligible* if it takes at least one leaflet, can be reached safely, fits in somebody's bag, and is no longer than `--worth` times its leaflets. It *adjoins the plan* if one of its ends can be reached from the start, or from an end of a covered side, without walking along any block: it's at the same corner, or over allowed crossings at that junction. A helper *has time for* a side if it fits their bag, and they could add it to their route within their limit as one more bag, filled at the start, by the shortest safe walks there and back. That includes a helper with no route. A rest counts too, if the longer route would have one.

## Other rules

### Input
- In double quotes, `\"` stands for a double quote and `\\` for one backslash, and every other backslash is kept. An apostrophe or a backslash that's outside both double quotes and comments is refused, and so is a name in single quotes. Names are compared exactly, so Ann and ann are two helpers.
- Positions and lengths are in whole metres. A block's length is refused only if it's less than half the straight line between its junctions, or out of range.
- Two blocks *clash* if they cross or touch without sharing a junction, and one of them is busy. A `bridge` excuses its block's clashes with just the streets that it names, which have to be on the map. With no names, it excuses a clash only if that's the block's only one, counting those that another bridge excuses. Clashes are counted by block, so a bridge right over a junction of another street has to name it.
- Rule 10 applies where a busy block ends at a junction that no other block has. A block that only touches those 20 m counts, exactly 20 m included, and `bridge` doesn't excuse it.
- A lone busy road that stops on the map is taken to go straight on, unless another street continues it with a bend of less than 45 degrees, so nobody is sent around its end at that junction. Where two busy roads meet in an L or a T, the map is believed.
- Whether a map is refused never depends on the order of its lines. Only one mistake is reported at a time, and a clash is reported at the later of its two lines.
- The numbers in a team and in the options, apart from `--rest`, run from 1 to 1,000,000,000, though campaigns aren't expected to exceed 100,000 leaflets. A helper whose limit is under five minutes gets no route.

### Choosing sides
- Only eligible sides are covered. The two sides of a block are chosen separately, and a side is covered whole or not at all, so a few leaflets may be left over.
- A mailbox 500 m from the start counts for half as much as one beside it.
- `--worth` only chooses the sides. It's no limit on the routes, which also have crossings, refills and doubling back.
- When time is short, a distant estate is covered only if the part that there's time for is worth the walk. One that's left out altogether is tried again with first call on the time, if it has at least a quarter as many leaflets as the plan. The three largest are tried, and then all of them together.
- Unless the plan with no limit fits anyway, there's a plan only if the helpers have time for an *opening*, which is one side, or a few, that are worth their walk from the start. The openings that are tried don't depend on the limits, and aren't every possible set of sides.

### Routes and sheets
- The same map and options always give the same sheets.
- Times allow for walking at 4.8 km/h, 15 seconds for each leaflet and 2 minutes to fill a bag. A crossing counts as 10 m of walking, or 20 m on a busy road.
- A bag may be filled early on passing a box. The start can always be used for a refill, and every listed place can have a box. Of the boxes, only the three places nearest to the last delivery and to the next are considered, so one that's passed on a long walk may be missed.
- The work is divided by time, so helpers may get different numbers of leaflets. Finishing sooner is worth more walking, so several may each walk out to one distant estate. A helper who isn't needed gets no sheet.
- A rest is due if the route takes over three hours without it, and it's added before the time is rounded up. It's never shortened or dropped to fit a limit, so the helper gets less work instead. One that follows the last step of a bag comes before the refill. Rests are left out when the work is evened out, so they change no route if nobody has a limit, and a helper who's just over three hours may finish a whole rest later than one who's just under.
- A direction to cross names a corner only if that compass point lies in the corner that's reached. At a sharp corner, or where a street stops being busy, it says which arm to cross instead, as in "just east of the junction, to its north side". Crossing a branch of the street that's being followed always gets a direction of its own.
