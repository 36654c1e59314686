// Trees of blocks, for a route to wind around.
//
// The trees decide how often a route turns. Where a block has one horizontal and one vertical link,
// the two make an elbow. A loop around a tree has four turns, and two more for each elbow.

part forest_proofs

import graph { UnionFind }
import ./block { Axis, Block }
import ./cell { Cell, share_a_side }
import ./mask { Mask }

// The neighbors that a block is linked to.
pub data Links { left: Bool = false, right: Bool = false, up: Bool = false, down: Bool = false }

fn Links.count(self, axis: Axis) -> Int {
  match axis {
    :horizontal => Int(@left) + Int(@right)
    :vertical => Int(@up) + Int(@down)
  }
}

// Whether there's a link to the right, or below.
fn Links.leads_on(self, axis: Axis) -> Bool {
  if axis is :horizontal { @right } else { @down }
}

fn Links.elbows(self) -> Int { @count(:horizontal) * @count(:vertical) }

// Links between a mask's neighboring blocks, which never close a cycle.
pub type Forest { pub readonly mask: read Mask, links: List<Links>, trees: UnionFind }
  claim @links.size == @mask.columns * @mask.rows

  // No link leads out of the mask.
  claim every index, links in @links {
    stay_in(@mask, links, Block { column: index % @mask.columns, row: index / @mask.columns })
  }

  claim Layout { mask: @mask, links: @links, trees: @trees }.has_one_loop_per_tree()

pub spec fn stay_in(mask: Mask, links: Links, block: Block) -> Bool {
  (if links.left { mask.has_block(block.column - 1, block.row) })
    and (if links.right { mask.has_block(block.column + 1, block.row) })
    and (if links.up { mask.has_block(block.column, block.row - 1) })
    and (if links.down { mask.has_block(block.column, block.row + 1) })
}

// Whether each connected part of the mask is one tree.
pub spec fn Forest.is_grown(self) -> Bool { @layout().is_grown() }

// Where a route that follows the links goes from a cell.
pub spec fn Forest.next(self, cell: Cell) -> Cell { @layout().next(cell) }

pub proof fn Forest.moves_by_a_side(self, cell: Cell) {
  require @mask.has_cell(cell)
  claim share_a_side(cell, @next(cell))
  claim if @next(cell).x < cell.x { cell.y % 2 == 1 }
}

// Cells that the route never leaves have all of their neighbors among them.
pub proof fn Forest.loop_has_its_neighbors(self, cells: [Cell]) {
  require @is_grown(), every cell in cells { @mask.has_cell(cell) and cells.has(@next(cell)) }
  claim every cell in cells {
    every neighbor: Cell {
      if share_a_side(cell, neighbor) and @mask.has_cell(neighbor) { cells.has(neighbor) }
    }
  } by {
    closed_region_has_neighbors(@layout(), cells, cell, neighbor)
  }
}

// Each block starts as a tree by itself.
pub fn Forest.new(mask: Mask) -> Forest {
  claim result.mask == mask

  (links, trees) = (List.filled(mask.columns * mask.rows, Links {}), UnionFind.new())
  proof lone_blocks_are_loops(Layout { mask, links, trees })
  Forest { mask, links, trees }
}

fn Forest.index(self, block: Block) -> Int { block.row * @mask.columns + block.column }

pub fn Forest.has(self, block: Block) -> Bool { @mask.has_block(block.column, block.row) }

pub fn Forest.links_of(self, block: Block) -> Links {
  claim if @has(block) { stay_in(@mask, result, block) }

  @links[@index(block)]
}

pub fn Forest.has_unlinked(self, block: Block) -> Bool {
  @has(block) and @links_of(block) == Links {}
}

// How many blocks the mask measures along an axis.
pub fn Forest.extent(self, axis: Axis) -> Int {
  if axis is :horizontal { @mask.columns } else { @mask.rows }
}

// Whether a block and the next one on an axis are both in the mask.
pub fn Forest.has_pair(self, block: Block, axis: Axis) -> Bool {
  @has(block) and @has(block.next(axis))
}

// Whether such a pair is in one tree. Finding that out shortens the paths in `trees`.
pub fn Forest.are_joined(edit self, block: Block, axis: Axis) -> Bool {
  claim @mask == old @mask

  if @links_of(block).leads_on(axis) { return true }
  (first, second) = (@index(block), @index(block.next(axis)))
  is_same = @trees.find(first) == @trees.find(second)
  proof same_trees_keep_loops((old self).layout(), Layout {
    mask: @mask,
    links: @links,
    trees: @trees,
  })

  is_same
}

pub const most_new_elbows = 4

// How many elbows a link between such a pair would add.
pub fn Forest.new_elbows(self, block: Block, axis: Axis) -> Int {
  @links_of(block).count(axis.other()) + @links_of(block.next(axis)).count(axis.other())
}

// Links a pair of blocks, unless they're in the same tree already.
pub fn Forest.join(edit self, block: Block, axis: Axis) {
  require @has_pair(block, axis)
  claim @mask == old @mask
  claim @layout().has_joined(block, axis)
  claim every other: Block {
    every way: Axis {
      if (old self).layout().has_joined(other, way) { @layout().has_joined(other, way) }
    }
  }

  (first, second) = (@index(block), @index(block.next(axis)))
  if not @trees.union(first, second) {
    proof same_trees_keep_loops((old self).layout(), Layout {
      mask: @mask,
      links: @links,
      trees: @trees,
    })

    return
  }

  match axis {
    :horizontal => {
      @links[first].right = true
      @links[second].left = true
    }
    :vertical => {
      @links[first].down = true
      @links[second].up = true
    }
  }

  proof link_merges_loops(
    (old self).layout(),
    Layout { mask: @mask, links: @links, trees: @trees },
    block,
    axis,
  )
}

// Joins each pair whose link would add no more than so many elbows, in reading order.
pub fn Forest.join_pairs(edit self, allowed_elbows: Int) {
  claim @mask == old @mask
  claim if allowed_elbows >= most_new_elbows { @is_grown() }

  // There may be billions of rows, even if they have no blocks.
  if @mask.columns == 0 { return }

  for row in 0..@mask.rows {
    invariant if allowed_elbows >= most_new_elbows { @layout().is_grown_before(0, row) }

    for column in 0..@mask.columns {
      invariant if allowed_elbows >= most_new_elbows { @layout().is_grown_before(column, row) }

      @offer_link(Block { column, row }, :horizontal, allowed_elbows)
      @offer_link(Block { column, row }, :vertical, allowed_elbows)
    }
  }
}

inline fn Forest.offer_link(edit self, block: Block, axis: Axis, allowed_elbows: Int) {
  claim @mask == old @mask
  claim if allowed_elbows >= most_new_elbows { @layout().has_joined(block, axis) }
  claim every other: Block {
    every way: Axis {
      if (old self).layout().has_joined(other, way) { @layout().has_joined(other, way) }
    }
  }

  proof link_means_joined(@layout(), block, axis)
  if not @has_pair(block, axis) or @links_of(block).leads_on(axis) { return }
  if @new_elbows(block, axis) <= allowed_elbows { @join(block, axis) }
}

// For each part of the mask, takes the other forest's tree if it has fewer elbows.
pub fn Forest.adopt_straighter_trees(edit self, other: Forest) {
  proved require other.mask == @mask and @is_grown() and other.is_grown()
  claim @mask == old @mask and @is_grown()

  parts = @trees.labels(@links.size)
  var elbows_saved = List.filled(parts.size, 0)
  for index, part in parts {
    elbows_saved[part] += @links[index].elbows() - other.links[index].elbows()
  }

  for index, part in parts {
    if elbows_saved[part] > 0 { @links[index] = other.links[index] }
  }

  proof whole_trees_can_be_swapped(
    (old self).layout(),
    other.layout(),
    Layout { mask: @mask, links: @links, trees: @trees },
    elbows_saved,
  )
}
