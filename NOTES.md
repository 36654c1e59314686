# Notes

## Open questions about the spec
- **Is it enough that masks nearly always keep rule 6?** A search can build tangles of bars that miss
  its factor of 6, and the worst so far gets 6.44√n away. No plain or random mask is known to miss
  it. A firm limit would take another way of growing the trees, and a larger factor would still only
  be measured.
- **Does "favoring straight runs or turns" apply to rectangles too?** We read it as being about masks
  alone, since Hilbert's subdivision leaves no such choice. For straight runs in a rectangle with
  even sides, use a full mask.
- **Should straight runs be compact as well?** They can't be, because a long run leads away from where
  it began. Asking for straight runs gives up compactness, so turns are the default.
- **How close is "close"?** The spec gives no measure, so rule 6 has ours. It allows for a shape's
  width, since any route has to go straight along a corridor. Its factors were found by measuring.
  One thin spot or sharp corner makes the whole mask count as narrow, and then the rule says little.
- **What are "equal-length sections" when the cells don't divide evenly?** The caller says how many
  sections there are, and their lengths differ by at most one cell.
- **May a rectangle's route move diagonally?** The spec only rules that out for masks. We rule it out
  for rectangles too, so their routes don't all end in the same corner.

## Rules that must always hold
1. Every included cell is visited exactly once, and no other cell is visited.
2. Looking up a step's cell and then that cell's step gives the step back, and the other way around.
3. The pen never jumps: every move is to a cell that shares a side with the last one.
4. Each connected part of a mask gets one route of its own, which ends beside its start.
5. Sections cover the whole route, in order, and none is more than a cell longer than another.
6. A route stays close to where it just was, unless I asked for straight runs. In n steps it gets at
   most 3√n cells away in a rectangle, and 6√n in a mask, as the crow flies. That's for every n up to
   w², where w is the shape's narrowest width in cells: a rectangle's shorter side, or the widest
   round or square brush that could paint the mask.
7. Asking for straight runs never gives me more turns than asking for turns.
8. A mask has just the blocks that I described.
9. Going through a route or a section in order gives the same cells as looking up each step.

## Other rules that a user would notice
- Blocks that only touch at a corner are in different parts.
- A mask's routes come in the order that reading it line by line reaches their parts. Each goes
  clockwise from the leftmost cell of its top row, and ends just below that cell.
- The same mask and favor always give the same routes, but changing one part may change another's.
- A rectangle's route ends at the other end of its longer side, or of its top if it's square. If that
  side is odd and the other is even, no route can, and it ends somewhere on the opposite edge.
- A rectangle with a side of 0 has a route with no steps, and a mask with no blocks has no routes.
- The longer sections come first. If there are more sections than cells, the last ones are empty.
- `Mask.new` asks about each block once, in reading order.
- In a mask's picture, the blocks past the end of a short line are left out.
