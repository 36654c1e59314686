// One path through every cell of a rectangle or a mask, with lookups between steps and cells.
//
// This is the one module that callers import. Each of its parts holds what it's named after.

pub module

part routes, plans, jobs, sections, cells, strokes, moves, laws

import ./src/cell as cells
import ./src/compact
import ./src/hilbert { Rectangle }
import ./src/mask as masks
import ./src/pass_route { PassRoute }
import ./src/problem
import ./src/section as sections
import ./src/stored_job { StoredJob }
import ./src/stored_plan { StoredPlan }
import ./src/straight

// A cell of the grid. The top left one is (0, 0), x counts to the right and y counts down.
pub type Cell = cells.Cell

// A region made of two-by-two blocks. Make one with `Mask.new` or `Mask.parse`.
pub type Mask = masks.Mask

// The steps of a route or a job from `start` up to, but not including, `end`.
pub type Section = sections.Section

// Why a call was refused.
pub type Problem = problem.Problem
