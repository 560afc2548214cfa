// Moves everything on the workshop's board by one cell, and round the edge.
import ./board { Board }
import ./design { Design, full_grid }
import ./grid { Cell, Direction, Index, max_side }
import ./layout { Layout, Pipe, RowEnd }

// Bends and pipes that come round the edge can close a loop, and then this fails.
pub fn slid(design: Design, direction: Direction) -> Design {
  require design.board.layout.grid == full_grid

  Design {
    board: Board(slid_layout(design.board.layout, direction)),
    lit: slid_cells(design.lit, direction),
  }
}

fn slid_layout(layout: Layout, direction: Direction) -> Layout {
  Layout {
    grid: layout.grid,
    bends: Map.of_pairs(layout.bends.map((cell, bend) => (slid_cell(cell, direction), bend))),
    pipes: layout.pipes.map(pipe => {
      Pipe { from: slid_end(pipe.from, direction), to: slid_end(pipe.to, direction) }
    }),
    glass: slid_cells(layout.glass, direction),
  }
}

fn slid_cells(cells: Set<Cell>, direction: Direction) -> Set<Cell> {
  Set.of(cells.map(cell => slid_cell(cell, direction)))
}

fn slid_cell(cell: Cell, direction: Direction) -> Cell {
  Cell { row: wrapped(cell.row + direction.dy), column: wrapped(cell.column + direction.dx) }
}

fn slid_end(end: RowEnd, direction: Direction) -> RowEnd {
  RowEnd { ..end, row: wrapped(end.row + direction.dy) }
}

fn wrapped(index: Int) -> Index { index.floor_mod(max_side) }
