// Moves everything on the workshop's board by one cell, and round the edge.
import ./board { Board, Loop, equal_has_no_loop, has_no_loop }
import ./design { Design, full_grid }
import ./grid { Cell, Direction, Index, max_side, opposite }
import ./layout { Layout, Pipe, RowEnd }

// Bends and pipes that come round the edge can close a loop, and then this fails.
pub fn slid(design: Design, direction: Direction) -> Design {
  require design.board.layout.grid == full_grid
  claim succeeds == has_no_loop(slid_layout(design.board.layout, direction))
  claim if succeeds {
    result.board.layout == slid_layout(design.board.layout, direction)
  }

  claim if succeeds { has_slid(design.lit, result.lit, direction) }

  Design {
    board: Board(slid_layout(design.board.layout, direction)),
    lit: slid_cells(design.lit, direction),
  }
}

fn slid_layout(layout: Layout, direction: Direction) -> Layout {
  claim result.grid == layout.grid and has_slid(layout.glass, result.glass, direction)
  claim every cell: Cell {
    result.bends.get(slid_cell(cell, direction)) == layout.bends.get(cell)
  }

  claim result.pipes.size == layout.pipes.size
  claim every i, pipe in layout.pipes {
    result.pipes[i].from == slid_end(pipe.from, direction)
      and result.pipes[i].to == slid_end(pipe.to, direction)
  }

  Layout {
    grid: layout.grid,
    bends: Map.of_pairs(layout.bends.map((cell, bend) => (slid_cell(cell, direction), bend))),
    pipes: layout.pipes.map(pipe => {
      Pipe { from: slid_end(pipe.from, direction), to: slid_end(pipe.to, direction) }
    }),
    glass: slid_cells(layout.glass, direction),
  }
}

spec fn has_slid(before: Set<Cell>, after: Set<Cell>, direction: Direction) -> Bool {
  every cell: Cell { after.has(slid_cell(cell, direction)) == before.has(cell) }
}

fn slid_cells(cells: Set<Cell>, direction: Direction) -> Set<Cell> {
  Set.of(cells.map(cell => slid_cell(cell, direction)))
}

fn slid_cell(cell: Cell, direction: Direction) -> Cell {
  // It goes to its neighbor, or else to the far end of the same row or column.
  claim if full_grid.neighbor(cell, direction) is some(next) {
    result == next
  } else {
    full_grid.neighbor(result, opposite(direction)) is none
      and (if direction.is_horizontal() {
        result.row == cell.row
      } else {
        result.column == cell.column
      })
  }

  Cell { row: wrapped(cell.row + direction.dy), column: wrapped(cell.column + direction.dx) }
}

fn slid_end(end: RowEnd, direction: Direction) -> RowEnd {
  claim result.is_left == end.is_left
  claim every cell: Cell {
    if cell.row == end.row { result.row == slid_cell(cell, direction).row }
  }

  RowEnd { ..end, row: wrapped(end.row + direction.dy) }
}

fn wrapped(index: Int) -> Index { index.floor_mod(max_side) }

// Nothing is lost, since the opposite slide is never refused, and brings back all that there was.
pub proof fn slides_back(design: Design, direction: Direction) {
  require design.board.layout.grid == full_grid
  claim comes_back(design, direction)

  layout = design.board.layout
  layout_slides_back(layout, direction)
  cells_slide_back(design.lit, direction)
  equal_has_no_loop(layout, slid_layout(slid_layout(layout, direction), opposite(direction)))
}

proof fn layout_slides_back(layout: Layout, direction: Direction) {
  claim slid_layout(slid_layout(layout, direction), opposite(direction)) == layout

  cells_slide_back(layout.glass, direction)
}

proof fn cells_slide_back(cells: Set<Cell>, direction: Direction) {
  claim slid_cells(slid_cells(cells, direction), opposite(direction)) == cells
}

spec fn comes_back(design: Design, direction: Direction) -> Bool {
  there = slid(design, direction) catch Loop(_) { return true }
  back = slid(there, opposite(direction)) catch Loop(_) { return false }
  back == design
}
