# Reviews

## 2027-01-07, at cba662b
**No bug was found.** The package was tried from a separate project.

### What was tried
- 20,000 random pictures with both favors, near and far homes and limits from 1 to 30, against a
  separate model. The parts, their order and direction, each pass, each section and each move all
  agreed, and rule 7 held.
- Rule 6 in rectangles: every step of those up to 70 on the shorter side and three times as long, and
  samples from 288,000 with sides of up to about 200 million. The worst was 2.83√n.
- Rule 6 in masks: combs, mazes, rings and grids gave at most 4.2√n, and so did the solid part of a
  square with a thin tail. A search of 89,000 tangles of bars found none worse than the known one.
- The largest and thinnest rectangles with limits from the smallest Int to the largest, empty and
  backward sections, homes at and past a billion, and pictures with a byte order mark, CR LF, a lone
  CR, tabs and other scripts. Each gave the right answer or refusal at once.
- Thirteen kinds of mask of 4 million blocks, such as stripes, nested rings, a snake, a halftone and a
  single column. Planning one took at most 4.3 s, and making its job 0.7 s.
- README.md's example prints what's shown.

### For the owner to decide
1. **Should a request that's too large for memory be refused?** The limits of 2^56 sections and 2^32
   blocks are far beyond what fits, and a call that runs out stops the caller's whole program, with no
   `Problem` to catch. With 4 GB allowed, `rectangle(100_000, 100_000).sections_of_at_most(1)` did
   that, since its list takes 160 GB. So did a limit of 1,000 on the square of a billion a side, and
   planning a mask of 16,000 by 16,000 with just one block included. A lower limit would turn away some
   requests that a large machine could meet. README.md gives the costs of sections and plans.
2. **Should README.md give a job's memory for each pass?** It mentions only a byte for each cell of
   the grid, but a pass takes about 100 bytes too. For a chessboard of 2,000 by 2,000 blocks, making
   the job raised the peak from 286 MB to 505 MB, where README.md suggests 16 MB more.
3. **Does a slow plan of an empty mask matter?** `Mask.new(1 << 32, 0, …)` is allowed and has no blocks,
   but planning it for straight runs took three minutes. A million by 0 took 31 ms. It isn't counted as
   a bug, since no real drawing has that shape.

## 2027-01-07, second review, at e48a267
**One bug was found.** This review looked where the one above didn't, again from separate projects.

### Bug: a program that uses strokes or moves can't be released, and that includes README.md's example
- **Input.** Make a project with `stet new DIR tool`, and add the package as README.md says, with
  `stet add PATH local/meander`. Remove the starter's sources, tests and `limits` block, put
  README.md's example in src/main.stet, and run `stet release`.
- **The right answer** is a release. SPEC.md asks for a package that other programs import, and the
  example has no claim or `must` line of its own.
- **What happened.** Nothing was built, and it ended with `release: FAILED: 2 claims aren't proved
  (deps/local.meander/meander.stet:195, deps/local.meander/strokes.stet:67)`. It does the same with
  `--fresh` on an idle machine, with an empty cache, and after `stet prove deps` has passed.
- **Smaller inputs.** A `main` that only prints `meander.rectangle(4, 4).strokes().count()` fails on
  the first of those claims, and did so before the last ticket too, at 5a1de42. Copying the package's
  proofs/found/ into that project doesn't help. One that only counts the moves of the job for `#`
  fails on both.
- **What works.** Programs that only used a rectangle's `size`, `cell_at`, `cells` or
  `sections_of_at_most`, or made a plan or a job, were released. So were the package itself and its
  demo. The example also runs under `stet build` and `stet run`. No wrong stroke or move was seen.

### What else was tried
- Rule 6 in about 50,000 curved and slanted masks, such as bands, hatching, spirals, waves, plates with
  pinholes and slits, and rounded tiles. Most had a brush of 12 or 32 blocks, and were measured from every
  step. Those with the widest brushes, of 200 and 600, were sampled. The worst was 4.6√n.
- Both favors in 1,650 such masks. With `:turns`, at least 48% of the cells were turns. With
  `:straight_runs`, there were at most six turns for each run of blocks along the better axis.
- Where a rectangle's route starts and ends, for all up to 500 by 500 and for 750,000 with sides of up
  to 2^31. Each was as NOTES.md says.
- The moves of every 7-cell fill of a job with half a million passes, which took 0.1 s in all. The
  strokes of 100,000 short runs along the largest rectangles took no longer.
- One job shared by 2,000 tasks, eight jobs made from one plan by as many tasks, and a copy of a job's
  moves that was made partway through. Each agreed with the plain way, under `stet build`,
  `stet build --dev` and `stet run`.
- Ten more kinds of mask on grids of 9 million blocks, such as a fractal, a dithered gradient and four
  far corners. Planning one took at most about 7 s, and making its job 1.2 s.

### For the owner to decide
4. **Is 6.76√n still missing rule 6 by only "a little"?** README.md gives 6.44√n as the worst that a
   search found. A search from that tangle, drawn four times as large, found a worse one in a few
   minutes, so there may be worse still. It's contrived, so it isn't counted as a bug. With `:turns`, its
   route takes 33,856 steps from (874, 1250) to (598, 38). Those are 1,243 cells apart, where the aim is
   1,104. The mask is 513 by 814 blocks, and a square brush of 96 can paint it. Its bars, as left, top,
   width and height, are:

   ```text
   (180, 196, 183, 97), (203, 291, 118, 129), (348, 1, 104, 228), (228, 0, 96, 126),
   (340, 287, 96, 527), (63, 192, 284, 104), (396, 96, 117, 147), (333, 530, 111, 98),
   (159, 100, 164, 151), (332, 48, 112, 144), (315, 501, 110, 97), (240, 0, 156, 98),
   (0, 167, 247, 118)
   ```
