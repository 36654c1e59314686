// Trees of blocks, for a route to wind around.
//
// The trees decide how often a route turns. Where a block has one horizontal and one vertical link,
// the two make an elbow. A loop around a tree has four turns, and two more for each elbow.

import graph { UnionFind }
import ./block { Axis, Block }
import ./mask { Mask }

// The neighbors that a block is linked to.
pub data Links { left: Bool = false, right: Bool = false, up: Bool = false, down: Bool = false }

fn Links.count(self, axis: Axis) -> Int {
  match axis {
    :horizontal => Int(@left) + Int(@right)
    :vertical => Int(@up) + Int(@down)
  }
}

// Whether there's a link to the right, or below.
fn Links.leads_on(self, axis: Axis) -> Bool {
  if axis is :horizontal { @right } else { @down }
}

fn Links.elbows(self) -> Int { @count(:horizontal) * @count(:vertical) }

// Links between a mask's neighboring blocks, which never close a cycle.
pub type Forest { pub readonly mask: read Mask, links: List<Links>, trees: UnionFind }
  claim @links.size == @mask.columns * @mask.rows

  // No link leads out of the mask.
  claim every index, links in @links {
    stay_in(@mask, links, Block { column: index % @mask.columns, row: index / @mask.columns })
  }

pub spec fn stay_in(mask: Mask, links: Links, block: Block) -> Bool {
  (if links.left { mask.has_block(block.column - 1, block.row) })
    and (if links.right { mask.has_block(block.column + 1, block.row) })
    and (if links.up { mask.has_block(block.column, block.row - 1) })
    and (if links.down { mask.has_block(block.column, block.row + 1) })
}

// Each block starts as a tree by itself.
pub fn Forest.new(mask: Mask) -> Forest {
  claim result.mask == mask

  Forest { mask, links: List.filled(mask.columns * mask.rows, Links {}), trees: UnionFind.new() }
}

fn Forest.index(self, block: Block) -> Int { block.row * @mask.columns + block.column }

pub fn Forest.has(self, block: Block) -> Bool { @mask.has_block(block.column, block.row) }

pub fn Forest.links_of(self, block: Block) -> Links {
  claim if @has(block) { stay_in(@mask, result, block) }

  @links[@index(block)]
}

pub fn Forest.has_unlinked(self, block: Block) -> Bool {
  @has(block) and @links_of(block) == Links {}
}

// How many blocks the mask measures along an axis.
pub fn Forest.extent(self, axis: Axis) -> Int {
  if axis is :horizontal { @mask.columns } else { @mask.rows }
}

// Whether a block and the next one on an axis are both in the mask.
pub fn Forest.has_pair(self, block: Block, axis: Axis) -> Bool {
  @has(block) and @has(block.next(axis))
}

// Whether such a pair is in one tree. Finding that out shortens the paths in `trees`.
pub fn Forest.are_joined(edit self, block: Block, axis: Axis) -> Bool {
  claim @mask == old @mask

  @links_of(block).leads_on(axis)
    or @trees.find(@index(block)) == @trees.find(@index(block.next(axis)))
}

pub const most_new_elbows = 4

// How many elbows a link between such a pair would add.
pub fn Forest.new_elbows(self, block: Block, axis: Axis) -> Int {
  @links_of(block).count(axis.other()) + @links_of(block.next(axis)).count(axis.other())
}

// Links a pair of blocks, unless they're in the same tree already.
pub fn Forest.join(edit self, block: Block, axis: Axis) {
  require @has_pair(block, axis)
  claim @mask == old @mask

  (first, second) = (@index(block), @index(block.next(axis)))
  if not @trees.union(first, second) { return }
  match axis {
    :horizontal => {
      @links[first].right = true
      @links[second].left = true
    }
    :vertical => {
      @links[first].down = true
      @links[second].up = true
    }
  }
}

// Joins each pair whose link would add no more than so many elbows, in reading order.
pub fn Forest.join_pairs(edit self, allowed_elbows: Int) {
  claim @mask == old @mask

  for row in 0..@mask.rows {
    for column in 0..@mask.columns {
      block = Block { column, row }
      for axis in Axis.all {
        if not @has_pair(block, axis) or @links_of(block).leads_on(axis) { continue }
        if @new_elbows(block, axis) <= allowed_elbows { @join(block, axis) }
      }
    }
  }
}

// For each part of the mask, takes the other forest's tree if it has fewer elbows. Both forests
// have to be fully grown, with one tree for each part.
pub fn Forest.adopt_straighter_trees(edit self, other: Forest) {
  proved require other.mask == @mask
  claim @mask == old @mask

  parts = @trees.labels(@links.size)
  var elbows_saved = List.filled(parts.size, 0)
  for index, part in parts {
    elbows_saved[part] += @links[index].elbows() - other.links[index].elbows()
  }

  for index, part in parts {
    if elbows_saved[part] > 0 { @links[index] = other.links[index] }
  }
}
