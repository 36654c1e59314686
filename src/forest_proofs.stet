// Why a route that follows the links goes all the way around a tree.
//
// Call a region closed if the route never leads out of it. A tree has just one loop if each closed
// region has all of the tree or none of it. That's true of a lone block, and a link between two
// trees swaps where two cells lead, which splices their loops into one.

part of forest

// A forest's fields, without its claims.
spec data Layout { mask: Mask, links: List<Links>, trees: UnionFind }

spec fn Forest.layout(self) -> Layout { Layout { mask: @mask, links: @links, trees: @trees } }

spec fn Layout.index(self, column: Int, row: Int) -> Int { row * @mask.columns + column }

spec fn Layout.links_at(self, column: Int, row: Int) -> Links {
  @links.get(@index(column, row)) else Links {}
}

spec fn Layout.tree_at(self, column: Int, row: Int) -> Int {
  @trees.smallest_in_set(@index(column, row))
}

spec fn Layout.tree(self, cell: Cell) -> Int {
  opaque
  @tree_at(cell.x / 2, cell.y / 2)
}

spec fn Layout.has(self, cell: Cell) -> Bool { @mask.has_cell(cell) }

// Where the route goes from a cell of the mask.
spec fn Layout.next(self, cell: Cell) -> Cell {
  opaque
  if not @has(cell) { return cell }
  Cell { x, y } = cell
  links = @links_at(x / 2, y / 2)
  match (x % 2, y % 2) {
    (0, 0) => if links.up { Cell { x, y: y - 1 } } else { Cell { x: x + 1, y } }
    (1, 0) => if links.right { Cell { x: x + 1, y } } else { Cell { x, y: y + 1 } }
    (1, 1) => if links.down { Cell { x, y: y + 1 } } else { Cell { x: x - 1, y } }
    else => if links.left { Cell { x: x - 1, y } } else { Cell { x, y: y - 1 } }
  }
}

spec data Region { cells: List<Cell> }

spec fn Region.has(self, cell: Cell) -> Bool {
  opaque
  @cells.has(cell)
}

// What a region has of one tree.
spec fn Layout.within_tree(self, region: Region, tree: Int) -> Region {
  opaque

  claim every cell: Cell {
    result.has(cell) == (region.has(cell) and @tree(cell) == tree)
  }

  Region { cells: region.cells.filter(cell => @tree(cell) == tree) }
}

spec fn Layout.is_closed(self, region: Region) -> Bool {
  every cell: Cell {
    if @has(cell) and region.has(cell) { region.has(@next(cell)) }
  }
}

spec fn Layout.has_whole_trees(self, region: Region) -> Bool {
  every a: Cell {
    every b: Cell {
      if @has(a) and @has(b) and @tree(a) == @tree(b) and region.has(a) { region.has(b) }
    }
  }
}

spec fn Layout.stays_on_its_tree(self) -> Bool {
  every cell: Cell {
    if @has(cell) { @has(@next(cell)) and @tree(@next(cell)) == @tree(cell) }
  }
}

spec fn Layout.has_one_loop_per_tree(self) -> Bool {
  opaque
  @stays_on_its_tree() and every region: Region {
    if @is_closed(region) { @has_whole_trees(region) }
  }
}

// If a block and the next one are both in the mask, they're in one tree.
spec fn Layout.has_joined(self, block: Block, axis: Axis) -> Bool {
  (column, row) = if axis is :horizontal {
    (block.column + 1, block.row)
  } else {
    (block.column, block.row + 1)
  }

  if @mask.has_block(block.column, block.row) and @mask.has_block(column, row) {
    @tree_at(block.column, block.row) == @tree_at(column, row)
  } else {
    true
  }
}

spec fn Layout.is_grown(self) -> Bool {
  every block: Block {
    every axis: Axis { @has_joined(block, axis) }
  }
}

spec fn Layout.is_grown_before(self, column: Int, row: Int) -> Bool {
  every block: Block {
    every axis: Axis {
      if block.row < row or block.row == row and block.column < column { @has_joined(block, axis) }
    }
  }
}

proof fn closed_region_has_whole_trees(layout: Layout, region: Region) {
  require layout.has_one_loop_per_tree()
  claim layout.stays_on_its_tree()
  claim if layout.is_closed(region) { layout.has_whole_trees(region) }
}

proof fn index_is_unique(layout: Layout, column: Int, row: Int, other_column: Int, other_row: Int) {
  require layout.mask.has_block(column, row), layout.mask.has_block(other_column, other_row)
  claim 0 <= layout.index(column, row) < layout.mask.columns * layout.mask.rows
  claim if layout.index(column, row) == layout.index(other_column, other_row) {
    column == other_column and row == other_row
  }
}

proof fn lone_blocks_are_loops(layout: Layout) {
  require every links in layout.links { links == Links {} }
  require every index: Int { layout.trees.smallest_in_set(index) == index }
  claim layout.has_one_loop_per_tree()

  prove every region: Region {
    if layout.is_closed(region) { layout.has_whole_trees(region) }
  }
}

proof fn same_trees_keep_loops(before: Layout, after: Layout) {
  require before.has_one_loop_per_tree(), after.mask == before.mask, after.links == before.links
  require every index: Int {
    after.trees.smallest_in_set(index) == before.trees.smallest_in_set(index)
  }

  claim after.has_one_loop_per_tree()

  prove every cell: Cell { after.tree(cell) == before.tree(cell) }
}

// The cell that a link to the next block would lead from, and the one that it would lead back from.
spec fn departure(block: Block, axis: Axis) -> Cell {
  require 0 <= block.column < 1 << 32, 0 <= block.row < 1 << 32

  Cell { x: 2 * block.column + 1, y: 2 * block.row + Int(axis is :vertical) }
}

spec fn way_back(block: Block, axis: Axis) -> Cell {
  require 0 <= block.column < 1 << 32, 0 <= block.row < 1 << 32

  match axis {
    :horizontal => Cell { x: 2 * block.column + 2, y: 2 * block.row + 1 }
    :vertical => Cell { x: 2 * block.column, y: 2 * block.row + 2 }
  }
}

proof fn link_means_joined(layout: Layout, block: Block, axis: Axis) {
  require layout.has_one_loop_per_tree()

  spec is_linked_back = match axis {
    :horizontal => layout.links_at(block.column + 1, block.row).left
    :vertical => layout.links_at(block.column, block.row + 1).up
  }

  claim if layout.links_at(block.column, block.row).leads_on(axis) or is_linked_back {
    layout.has_joined(block, axis)
  }

  if not layout.has_joined(block, axis) {
    (a, b) = (departure(block, axis), way_back(block, axis))
    prove layout.has(a) and layout.has(b)
  }
}

// Two cells of different trees have swapped where they lead, and their trees are now one.
spec fn is_spliced(before: Layout, after: Layout, a: Cell, b: Cell) -> Bool {
  after.mask == before.mask
    and before.has(a)
    and before.has(b)
    and before.tree(a) != before.tree(b)
    and (every cell: Cell {
      after.next(cell)
        == if cell == a {
          before.next(b)
        } else if cell == b {
          before.next(a)
        } else {
          before.next(cell)
        }
    })
    and every cell: Cell {
      if before.has(cell) {
        after.tree(cell)
          == if before.tree(cell) == before.tree(a) or before.tree(cell) == before.tree(b) {
            min(before.tree(a), before.tree(b))
          } else {
            before.tree(cell)
          }
      }
    }
}

// From a, the route enters the loop of b's tree, and follows that around to b.
proof fn splice_leads_around(before: Layout, after: Layout, a: Cell, b: Cell, region: Region) {
  require before.has_one_loop_per_tree(), is_spliced(before, after, a, b), after.is_closed(region)
  claim if region.has(a) { region.has(b) }

  beyond = before.within_tree(region, before.tree(b))
  closed_region_has_whole_trees(before, beyond)
  if region.has(a) and not region.has(b) {
    prove before.is_closed(beyond)
    prove region.has(after.next(a))
    prove beyond.has(before.next(b))
    prove beyond.has(b)
  }
}

proof fn splice_merges_loops(before: Layout, after: Layout, a: Cell, b: Cell) {
  require before.has_one_loop_per_tree(), is_spliced(before, after, a, b)
  claim after.has_one_loop_per_tree()

  prove after.stays_on_its_tree()
  prove every region: Region {
    if after.is_closed(region) { after.has_whole_trees(region) }
  } by {
    // A closed region has both cells or neither, so it was closed before they swapped.
    splice_leads_around(before, after, a, b, region)
    splice_leads_around(before, after, b, a, region)
    prove before.is_closed(region)
  }
}

spec fn Layout.links_with(self, block: Block, axis: Axis) -> List<Links> {
  first = @index(block.column, block.row)
  second = if axis is :horizontal {
    @index(block.column + 1, block.row)
  } else {
    @index(block.column, block.row + 1)
  }

  if not (0 <= first < second < @links.size) { return @links }
  match axis {
    :horizontal => @links
      .with_item_at(first, Links { ..@links[first], right: true })
      .with_item_at(second, Links { ..@links[second], left: true })
    :vertical => @links
      .with_item_at(first, Links { ..@links[first], down: true })
      .with_item_at(second, Links { ..@links[second], up: true })
  }
}

proof fn link_merges_loops(before: Layout, after: Layout, block: Block, axis: Axis) {
  require before.has_one_loop_per_tree(), not before.has_joined(block, axis)
  require before.links.size == before.mask.columns * before.mask.rows
  require after.mask == before.mask, after.links == before.links_with(block, axis)

  spec first = before.tree_at(block.column, block.row)
  spec second = if axis is :horizontal {
    before.tree_at(block.column + 1, block.row)
  } else {
    before.tree_at(block.column, block.row + 1)
  }

  require every index: Int {
    after.trees.smallest_in_set(index)
      == if before.trees.smallest_in_set(index) == first
          or before.trees.smallest_in_set(index) == second {
            min(first, second)
          } else {
            before.trees.smallest_in_set(index)
          }
  }

  claim after.has_one_loop_per_tree()

  (a, b) = (departure(block, axis), way_back(block, axis))
  link_means_joined(before, block, axis)
  prove before.has(a) and before.has(b)
  prove every cell: Cell {
    after.next(cell)
      == if cell == a {
        before.next(b)
      } else if cell == b {
        before.next(a)
      } else {
        before.next(cell)
      }
  } by {
    if before.has(cell) {
      index_is_unique(before, a.x / 2, a.y / 2, cell.x / 2, cell.y / 2)
      index_is_unique(before, b.x / 2, b.y / 2, cell.x / 2, cell.y / 2)
      index_is_unique(before, cell.x / 2, cell.y / 2, cell.x / 2, cell.y / 2)
    }
  }

  splice_merges_loops(before, after, a, b)
}

proof fn neighbors_share_a_tree(layout: Layout, a: Cell, b: Cell) {
  require layout.is_grown(), layout.has(a), layout.has(b), share_a_side(a, b)
  claim layout.tree(a) == layout.tree(b)
}

proof fn closed_region_has_neighbors(layout: Layout, cells: [Cell], a: Cell, b: Cell) {
  require layout.has_one_loop_per_tree(), layout.is_grown()
  require every cell in cells { layout.has(cell) and cells.has(layout.next(cell)) }
  claim if cells.has(a) and share_a_side(a, b) and layout.has(b) { cells.has(b) }

  region = Region { cells }
  prove every cell: Cell { region.has(cell) == cells.has(cell) }
  if cells.has(a) and share_a_side(a, b) and layout.has(b) { neighbors_share_a_tree(layout, a, b) }
}

proof fn moves_to_a_neighbor(layout: Layout, cell: Cell) {
  require layout.has_one_loop_per_tree(), layout.has(cell)
  claim layout.has(layout.next(cell)) and share_a_side(cell, layout.next(cell))
}

// Two grown forests have the same parts, so their routes can't leave the same regions.
proof fn grown_forests_agree(grown: Layout, other: Layout, region: Region) {
  require grown.has_one_loop_per_tree(), grown.is_grown(), grown.is_closed(region)
  require other.has_one_loop_per_tree(), other.mask == grown.mask
  claim other.is_closed(region)

  prove every cell: Cell {
    if other.has(cell) and region.has(cell) { region.has(other.next(cell)) }
  } by {
    neighbors_share_a_tree(grown, cell, other.next(cell))
  }
}

// `after` has the other forest's links in each tree whose entry in `gains` is positive.
proof fn whole_trees_can_be_swapped(before: Layout, other: Layout, after: Layout, gains: [Int]) {
  require before.has_one_loop_per_tree(), before.is_grown()
  require other.has_one_loop_per_tree(), other.is_grown()
  require other.mask == before.mask, after.mask == before.mask, identical(after.trees, before.trees)

  spec size = before.mask.columns * before.mask.rows

  require before.links.size == size, other.links.size == size, after.links.size == size
  require every index, links in after.links {
    links
      == if (gains.get(before.trees.smallest_in_set(index)) else 0) > 0 {
        other.links[index]
      } else {
        before.links[index]
      }
  }

  claim after.has_one_loop_per_tree()

  closed_region_has_whole_trees(before, Region { cells: [] })
  prove every cell: Cell { after.tree(cell) == before.tree(cell) }

  prove every cell: Cell {
    if before.has(cell) {
      after.next(cell)
        == if (gains.get(before.tree(cell)) else 0) > 0 {
          other.next(cell)
        } else {
          before.next(cell)
        }
    }
  }

  prove every cell: Cell {
    if before.has(cell) {
      before.has(other.next(cell)) and before.tree(other.next(cell)) == before.tree(cell)
    }
  } by {
    moves_to_a_neighbor(other, cell)
    neighbors_share_a_tree(before, cell, other.next(cell))
  }

  prove every region: Region {
    if after.is_closed(region) { after.has_whole_trees(region) }
  } by {
    prove every a: Cell {
      every b: Cell {
        if after.has(a) and after.has(b) and after.tree(a) == after.tree(b) and region.has(a) {
          region.has(b)
        }
      }
    } by {
      piece = before.within_tree(region, before.tree(a))
      if (gains.get(before.tree(a)) else 0) > 0 { grown_forests_agree(other, before, piece) }

      // Whichever forest this tree's links came from, the first one's route can't leave the piece.
      prove before.is_closed(piece)
    }
  }
}
