# Reviews

## 2027-01-08, after `--rest`

### Bug
**With a team, a `--minutes` that the plan already keeps within changes the routes, and can lose sides.**

    tmp/main examples/millbrook.txt --leaflets 3000 --team examples/team.txt
    tmp/main examples/millbrook.txt --leaflets 3000 --team examples/team.txt --minutes 470

- The right answer: the same routes both times. The first plan's longest time is 7 h 50 min, which is 470 minutes, and README.md says "If the plan keeps within `--minutes` anyway, that option changes no route."
- What it did: the first plan delivers 2,999 leaflets on 138 sides. The second has other routes, delivers 2,986 on 137, and says "Nobody has time for them. Add helpers, or give them longer."
- It happens with room to spare too. With `--minutes 480` the routes differ. With `--leaflets 1000`, all three take 2 h 00 min, and adding `--minutes 135` keeps two of them out for 2 h 05 min.
- Either unequal bags or a helper's own limit is enough: try `helper Ann bag 100`, `helper Bo bag 400` and `helper Cy` with `--minutes 360`, or `helper Ann minutes 120`, `helper Bo` and `helper Cy` with `--minutes 480`. On random towns of 8 to 23 blocks, a limit equal to the plan's longest time lost 11 to 12% of the leaflets in four cases. It wasn't seen with `--helpers`.

### For the owner to decide
These follow README.md, NOTES.md or the ticket, so they aren't counted as bugs. In the first four, if the map stops short of the real road or lacks a junction, a helper is sent over a busy road with no warning.
- A busy road that ends in a T with a quiet street gets no check of the 20 m beyond it. With another street 10 m behind the T, the map was accepted, and the helper went along that street to the busy road's other side. At a plain dead end, that map is refused, though a street 21 m off is used in the same way.
- Where two busy blocks end together, in an L or a narrow V, the helper walks around the outside. At the tip of a V, the sheet just says "Turn around", and goes from the road's north side to its south side.
- Where a quiet street continues a busy road with a bend of under 45 degrees, the helper crosses right at the busy road's mouth, as a plain "walk" step.
- `bridge Crescent` excuses every clash of that block with Crescent. If Crescent passes under it once and meets it once at a forgotten junction, the helper is walked through both.
- A long straight street is one DELIVER step, so the rest can come after all the delivering. On 3 km with 750 leaflets and `--bag 1000`, it came after 3 h 45 min.

### Tried, with nothing found
- About 33,000 plans of random towns with busy roads, boxes, teams, limits and rests. A separate checker followed each sheet, and compared its sides, crossings, bags, boxes, rest and time with the map and the table. There was no panic.
- Reversing a team's order, and giving it more time. Neither made a plan much worse.
- The 20,000-block town with up to 1,000,000 leaflets (under a time limit), 1,000 helpers, tiny and mixed bags, and a low `--worth`. The slowest took 40 s. Also the largest numbers that a block and the options allow.
- Bad values of `--rest`. Names in other scripts or with `#`, quotes and odd spaces. CRLF, a byte order mark, UTF-16, and maps that were empty, doubled, cut short, linked or piped. The program's own output as a map, and a full disk.
