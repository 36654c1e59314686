# Notes

## Open questions about the spec
- **Does "favoring straight runs or turns" apply to rectangles too?** We read it as being about masks
  alone, since Hilbert's subdivision leaves no such choice. For straight runs in a rectangle with
  even sides, use a full mask.
- **Should straight runs be compact as well?** They can't be, because a long run leads away from where
  it began. Asking for straight runs gives up compactness, so turns are the default.
- **What are "equal-length sections" when the cells don't divide evenly?** The caller says how many
  sections there are, and their lengths differ by at most one cell.
- **May a rectangle's route move diagonally?** The spec only rules that out for masks. We rule it out
  for rectangles too, so their routes don't all end in the same corner.

## Rules that must always hold
1. Every included cell is visited exactly once, and no other cell is visited.
2. Looking up a step's cell and then that cell's step gives the step back, and the other way around.
3. The pen never jumps: every move is to a cell that shares a side with the last one.
4. Each connected part of a mask gets one route of its own.
5. Sections cover the whole route, in order, and none is more than a cell longer than another.
6. A route stays close to where it just was, unless I asked for straight runs.
7. Asking for straight runs never gives me more turns than asking for turns.
