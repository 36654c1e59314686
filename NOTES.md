# Notes

## Open questions about the spec
- **Is it right that too many sections fail with `:too_many_sections`, and not `:too_large`?** They're to
  be refused "as too large", with a message of their own, while other refusals stay as they are. A case
  has just one message, so they have a case of their own. A `catch :too_large` doesn't catch it.

## Rules that must always hold
1. Every included cell is visited exactly once, and no other cell is visited.
2. Looking up a step's cell and then that cell's step gives the step back, and the other way around.
3. A route never jumps, even in a rectangle: each cell shares a side with the last one.
4. Each connected part of a mask gets one route of its own, which ends beside its start.
5. Sections cover the whole route or job, in order, and none is more than a cell longer than another.
6. A route stays close to where it just was, unless I asked for straight runs. In n steps it gets at
   most 3√n cells away in a rectangle, as the crow flies. In a mask, 6√n is an aim and no guarantee:
   contrived shapes can miss it, and the worst found is 6.76√n. That's for every n up to w², where w is
   the shape's narrowest width in cells: a rectangle's shorter side, or the widest round or square brush
   that could paint the mask.
7. Asking for straight runs never gives a plan's route more turns than asking for turns. A job's pass
   may have up to two more.
8. A mask has just the blocks that I described.
9. Going through a route or a section in order gives the same cells as looking up each step.
10. A job draws every cell of the mask exactly once and no other, and its lookups agree both ways.
11. Following the strokes of any run of steps gives just those steps' cells, in order. So the pen is
    never down between two parts.
12. Each pass starts at the undrawn cell nearest to the pen, as the crow flies. A tie goes to the
    smaller y, then the smaller x.
13. When I ask for sections by a limit, none has more cells than my limit.
14. I never refill more often than I have to: no smaller number of sections would keep to my limit.
15. A program that uses the package as README.md describes can be released, whichever calls it makes.
16. I get a refusal that I can catch for any request of more than 100,000,000 sections, by number or by
    a limit.

## Other rules that a user would notice
- Only masks have a favor. For straight runs in a rectangle with even sides, use a full mask.
- One thin spot or sharp corner makes a whole mask count as narrow, and then rule 6 says little.
- Blocks that only touch at a corner are in different parts.
- A mask's routes come in the order that reading it line by line reaches their parts. Each goes
  clockwise from the leftmost cell of its top row, and ends just below that cell.
- The same mask and favor always give the same routes, but changing one part may change another's.
- A rectangle's route ends at the other end of its longer side, or of its top if it's square. If that
  side is odd and the other is even, no route can, and it ends somewhere on the opposite edge.
- A rectangle with a side of 0 has a route with no steps, and a mask with no blocks has no routes.
- The longer sections come first. If I ask for more sections than there are cells, the last ones are empty.
- Rule 5 holds for sections by a limit too, so 10 cells with a limit of 4 give 4, 3 and 3, and not 4, 4 and 2.
- By a limit, a route or a job with no cells has no sections. A limit below 1 is refused even then.
- `Mask.new` asks about each block once, in reading order.
- In a mask's picture, the blocks past the end of a short line are left out.
- A home with a coordinate beyond a billion either way is refused as too large.
- A pass goes around its route's loop in the usual direction, and stops at the cell before the one
  where it entered. The next pass is chosen from there.
- A stroke ends only at a turn or at the last cell, and the next begins on that same cell. A loop isn't
  closed, and a lone cell is a dot.
- Each pass, or piece of one, gives one travel and then its strokes, even if the pen is there already.
  The first travel of any run is from home, and there's none back.
