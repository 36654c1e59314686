# Notes

## Rules that must always hold
1. A rectangle's route, a plan's routes together, and a job each visit every included cell exactly once,
   and no other cell. Looking up a step's cell and then that cell's step gives the step back, and the
   other way around.
2. A route never jumps, even in a rectangle: each cell shares a side with the last one.
3. A mask has just the blocks that I described.
4. Each connected part of a mask gets one route of its own, which ends beside its start.
5. Sections cover the whole route or job, in order, and none is more than a cell longer than another.
   When I ask for them by a limit, none has more cells than my limit, and no smaller number of sections
   would keep to it, so I never refill more often than I have to.
6. A route stays close to where it just was, unless I asked for straight runs. In n steps it gets at
   most 3√n cells away in a rectangle, as the crow flies. In a mask, 6√n is an aim and no guarantee:
   contrived shapes can miss it, and the worst found is 6.76√n. That's for every n up to w², where w is
   the shape's narrowest width in cells: a rectangle's shorter side, or the widest round or square brush
   that could paint the mask.
7. Asking for straight runs never gives a plan's route more turns than asking for turns. A job's pass
   may have up to two more.
8. Going through the cells of any run of steps, or following its strokes, gives just the cells that
   looking up each step does, in order. So the pen is never down between two parts.
9. Each pass starts at the undrawn cell nearest to the pen, as the crow flies. A tie goes to the
   smaller y, then the smaller x.
10. I get a refusal that I can catch for any request of more than 100,000,000 sections, by number or by
    a limit.
11. A program that uses the package as README.md describes can be released, whichever calls it makes.

## Other rules that a user would notice
- Only masks have a favor. For straight runs in a rectangle with even sides, use a full mask.
- One thin spot or sharp corner makes a whole mask count as narrow, and then rule 6 says little.
- Blocks that only touch at a corner are in different parts.
- A mask's routes come in the order that reading it line by line reaches their parts. Each goes
  clockwise from the leftmost cell of its top row.
- The same mask and favor always give the same routes, but changing one part may change another's.
- A rectangle's route ends at the other end of its longer side, or of its top if it's square. If that
  side is odd and the other is even, no route can, and it ends somewhere on the opposite edge.
- A rectangle with a side of 0 has a route with no steps, and a mask with no blocks has no routes.
- If I ask for more sections than there are cells, the last ones are empty.
- A limit below 1 is refused even for a route or a job with no cells.
- `Mask.new` asks about each block once, in reading order.
- In a mask's picture, the blocks past the end of a short line are left out.
- A loop isn't closed. A pass stops at the cell before the one where it entered, and the next pass is
  chosen from there.
- A pass, or a piece of one, begins with a travel even if the pen is there already.
