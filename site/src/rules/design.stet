// A board that someone is building. A change that would close a loop fails, and changes nothing.
import ./board { Board }
import ./grid { Cell, Grid, Lights, max_side }
import ./layout { Bend, Layout, RowEnd }
import ./sketch

pub const full_grid = Grid { width: max_side, height: max_side }

pub data Design { board: Board, lit: Lights }

pub fn blank() -> Design {
  Design { board: sure_board(Layout { grid: full_grid }), lit: Lights() }
}

// One long counter that winds in from the bottom right corner, and is just about to roll over.
pub fn spiral() -> Design {
  Design {
    board: sure_board(sketch.layout_of(`/.....\ ./...\. ../.\.. ..../.. ..\../. .\..../ \......`)),
    lit: sketch.lights("####### ####### ####### ###.### ####### ####### #####.."),
  }
}

fn sure_board(layout: Layout) -> Board {
  Board(layout) catch _ { panic("a preset has a loop") }
}

pub fn Design.toggle_light(edit self, cell: Cell) { toggle(edit @lit, cell) }

pub fn Design.toggle_glass(edit self, cell: Cell) {
  var changed = copy @board.layout
  toggle(edit changed.glass, cell)
  @board = Board(changed)
}

pub fn Design.toggle_bend(edit self, cell: Cell, bend: Bend) {
  claim if fails { identical(self, old self) }

  var changed = copy @board.layout
  if changed.bends.swap_remove(cell) != bend { changed.bends[cell] = bend }
  @board = Board(changed)
}

// Returns false if a pipe can't go there.
pub fn Design.add_pipe(edit self, from: RowEnd, to: RowEnd) -> Bool {
  claim if fails { identical(self, old self) }

  var changed = copy @board.layout
  if not changed.add_pipe(from, to) { return false }
  @board = Board(changed)
  true
}

pub fn Design.remove_pipe(edit self, end: RowEnd) {
  var changed = copy @board.layout
  changed.pipes.retain(pipe => pipe.from != end and pipe.to != end)
  @board = Board(changed)
}

fn toggle(edit cells: Set<Cell>, cell: Cell) {
  if not cells.swap_remove(cell) { cells.add(cell) }
}
