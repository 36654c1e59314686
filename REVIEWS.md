# Reviews

## 2027-01-07, at cba662b
**No bug was found.** The package was tried from a separate project.

### What was tried
- 20,000 random pictures with both favors, near and far homes and limits from 1 to 30, against a
  separate model. The parts, their order and direction, each pass, each section and each move all
  agreed, and rule 7 held.
- Rule 6 in rectangles: every step of those up to 70 on the shorter side and three times as long, and
  samples from 288,000 with sides of up to about 200 million. The worst was 2.83√n.
- Rule 6 in masks: combs, mazes, rings and grids gave at most 4.2√n, and so did the solid part of a
  square with a thin tail. A search of 89,000 tangles of bars found none worse than the known one.
- The largest and thinnest rectangles with limits from the smallest Int to the largest, empty and
  backward sections, homes at and past a billion, and pictures with a byte order mark, CR LF, a lone
  CR, tabs and other scripts. Each gave the right answer or refusal at once.
- Thirteen kinds of mask of 4 million blocks, such as stripes, nested rings, a snake, a halftone and a
  single column. Planning one took at most 4.3 s, and making its job 0.7 s.
- README.md's example prints what's shown.

### For the owner to decide
1. **Should a request that's too large for memory be refused?** The limits of 2^56 sections and 2^32
   blocks are far beyond what fits, and a call that runs out stops the caller's whole program, with no
   `Problem` to catch. With 4 GB allowed, `rectangle(100_000, 100_000).sections_of_at_most(1)` did
   that, since its list takes 160 GB. So did a limit of 1,000 on the square of a billion a side, and
   planning a mask of 16,000 by 16,000 with just one block included. A lower limit would turn away some
   requests that a large machine could meet. README.md gives the costs of sections and plans.
2. **Should README.md give a job's memory for each pass?** It mentions only a byte for each cell of
   the grid, but a pass takes about 100 bytes too. For a chessboard of 2,000 by 2,000 blocks, making
   the job raised the peak from 286 MB to 505 MB, where README.md suggests 16 MB more.
3. **Does a slow plan of an empty mask matter?** `Mask.new(1 << 32, 0, …)` is allowed and has no blocks,
   but planning it for straight runs took three minutes. A million by 0 took 31 ms. It isn't counted as
   a bug, since no real drawing has that shape.
