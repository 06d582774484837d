# Reviews

## 2027-01-08, after `--rest`

### Bug
**With a team, a `--minutes` that the plan already keeps within changes the routes, and can lose sides.**

    tmp/main examples/millbrook.txt --leaflets 3000 --team examples/team.txt
    tmp/main examples/millbrook.txt --leaflets 3000 --team examples/team.txt --minutes 470

- The right answer: the same routes both times. The first plan's longest time is 7 h 50 min, which is 470 minutes, and README.md says "If the plan keeps within `--minutes` anyway, that option changes no route."
- What it did: the first plan delivers 2,999 leaflets on 138 sides. The second has other routes, delivers 2,986 on 137, and says "Nobody has time for them. Add helpers, or give them longer."
- It happens with room to spare too. With `--minutes 480` the routes differ. With `--leaflets 1000`, all three take 2 h 00 min, and adding `--minutes 135` keeps two of them out for 2 h 05 min.
- Either unequal bags or a helper's own limit is enough: try `helper Ann bag 100`, `helper Bo bag 400` and `helper Cy` with `--minutes 360`, or `helper Ann minutes 120`, `helper Bo` and `helper Cy` with `--minutes 480`. On random towns of 8 to 23 blocks, a limit equal to the plan's longest time lost 11 to 12% of the leaflets in four cases. It wasn't seen with `--helpers`.

### For the owner to decide
These follow README.md, NOTES.md or the ticket, so they aren't counted as bugs. In the first four, if the map stops short of the real road or lacks a junction, a helper is sent over a busy road with no warning.
- A busy road that ends in a T with a quiet street gets no check of the 20 m beyond it. With another street 10 m behind the T, the map was accepted, and the helper went along that street to the busy road's other side. At a plain dead end, that map is refused, though a street 21 m off is used in the same way.
- Where two busy blocks end together, in an L or a narrow V, the helper walks around the outside. At the tip of a V, the sheet just says "Turn around", and goes from the road's north side to its south side.
- Where a quiet street continues a busy road with a bend of under 45 degrees, the helper crosses right at the busy road's mouth, as a plain "walk" step.
- `bridge Crescent` excuses every clash of that block with Crescent. If Crescent passes under it once and meets it once at a forgotten junction, the helper is walked through both.
- A long straight street is one DELIVER step, so the rest can come after all the delivering. On 3 km with 750 leaflets and `--bag 1000`, it came after 3 h 45 min.

### Tried, with nothing found
- About 33,000 plans of random towns with busy roads, boxes, teams, limits and rests. A separate checker followed each sheet, and compared its sides, crossings, bags, boxes, rest and time with the map and the table. There was no panic.
- Reversing a team's order, and giving it more time. Neither made a plan much worse.
- The 20,000-block town with up to 1,000,000 leaflets (under a time limit), 1,000 helpers, tiny and mixed bags, and a low `--worth`. The slowest took 40 s. Also the largest numbers that a block and the options allow.
- Bad values of `--rest`. Names in other scripts or with `#`, quotes and odd spaces. CRLF, a byte order mark, UTF-16, and maps that were empty, doubled, cut short, linked or piped. The program's own output as a map, and a full disk.

## 2027-01-08, a second look

### Bug
**A longer `--minutes` can lose a nearby street that's worth its walk, and even leave no plan at all.**

    junction a 0 0
    junction b 500 0
    junction c 600 0
    junction d 2600 0
    junction e 2700 0
    street Lane a b 500 left 0 right 0
    street Near b c 100 left 8 right 8
    street Lane c d 2000 left 0 right 0
    street Far d e 100 left 30 right 30
    start Surgery a north

With that map in lane.txt:

    tmp/main lane.txt --leaflets 3000 --minutes 75
    tmp/main lane.txt --leaflets 3000 --minutes 80

- The right answer: at least Near is covered both times. Its 16 leaflets are worth 1,600 m, and the walk there, along it and back is about 1,200 m and takes 25 minutes. README.md passes over a distant side only if the sides that it leads to don't make up for the walk. There's time for all of Near, and leaflets to spare, so this isn't one of the misses that README.md allows.
- What it did: the limits from 25 to 75 cover Near, and so does 85. With 80 it exits with 1, says "no street side can be covered", and lists Near under "The walk to reach them is too long". If Far has no mailboxes, 80 covers Near.
- With `--bag 40`, the limits from 80 to 95 all give no plan. A helper's own `minutes` in a team does the same as `--minutes`.
- On random maps of hamlets along lanes it was rare, but was seen with one to four helpers. It can also pass unnoticed, with exit 0. One such map got 73 leaflets with `--minutes 75`. With `--minutes 105` it got 51, and the helper was home after 45 minutes.

### For the owner to decide
README.md doesn't promise the best plan in the first two, and the last is unlikely in a real name, so they aren't counted as bugs.
- Hamlets that only pay together can all be missed, even with no time limit. Take one straight road with 1,000 m empty, two blocks of 200 m with 6 mailboxes a side, 300 m empty, and 200 m with 16 a side. At `--worth 90`, its 56 leaflets are worth 5.0 km and the whole route is 3.9 km, but the answer is "no street side can be covered". On a similar map, the defaults delivered 7 leaflets, and `--bag 10` delivered 56.
- Where there's time for only one of two estates, more time can mean the much smaller one. Take 100 m with 8 mailboxes a side beyond 500 m of empty lane to the east, and 100 m with 50 a side beyond 3,000 m to the west. `--minutes 110` delivers 100 leaflets, and `--minutes 120` delivers 16.
- In double quotes, a backslash before `$` or a backtick is dropped from a name, so `"A\$B"` prints as `A$B`. README.md gives only `\"` and `\\`.

### Tried, with nothing else found
- Over 80,000 plans of hamlets along lanes, changing one of `--minutes`, `--leaflets`, `--helpers`, `--bag` and `--worth` at a time. There was no panic.
- 3,000 towns of six sides, with boxes and up to three helpers with unequal bags, against the best possible finishing time. 95% matched it, one was 10 minutes later, and the others 5.
- Large jobs of other shapes: no boxes, scattered houses, 30 m blocks, flats that fit only one helper's bag, and many short days beside a few long ones. The slowest took 94 s, for 100,000 leaflets and 150 helpers with a limit.
- Millbrook with its lines shuffled, on one to four processors, and with a low `--worth` under short limits. The directions around a busy ring road with one crossing.
- Options repeated or before the map, numbers such as `3,000` and `1e2`, odd file names, folders, a piped team, and a map given as the team.
