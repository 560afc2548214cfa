import random { Rng }
import ./board { Board, Loop }
import ./grid { Cell, Direction, Grid, Index, Lights }
import ./layout { Bend, Layout, Pipe, RowEnd, Step }
import ./sketch

pub fn step_at(row: Index, column: Index, heading: Direction) -> Step {
  Step { cell: Cell { row, column }, heading }
}

pub fn board_of(drawn: Str, pipes: [Pipe] = []) -> Board {
  Board(sketch.layout_of(drawn, pipes: pipes)) catch _ { panic("the test's board has a loop") }
}

// A layout of any size, which is often crowded with bends and pipes, so that its tracks cross.
pub fn any_layout(edit rng: Rng) -> Layout {
  var drawn = Layout { grid: Grid { width: rng.between(1, 7), height: rng.between(1, 7) } }
  crowding = rng.float() / 2.0
  for cell in drawn.grid.cells() {
    if rng.chance(crowding) { drawn.bends[cell] = Bend.all[rng.below(2)] }
    if rng.chance(0.1) { drawn.glass.add(cell) }
  }

  for _ in 0..rng.below(6) {
    _ = drawn.add_pipe(any_end(drawn.grid, edit rng), any_end(drawn.grid, edit rng))
  }

  drawn
}

pub fn any_board(edit rng: Rng) -> Board {
  loop {
    return Board(any_layout(edit rng)) catch Loop(_) { continue }
  }
}

fn any_end(grid: Grid, edit rng: Rng) -> RowEnd {
  RowEnd { row: rng.below(grid.height), is_left: rng.chance(0.5) }
}

// Each cell is lit with this chance.
pub fn any_lights(board: Board, chance: F64, edit rng: Rng) -> Lights {
  var lit = Set.of(board.layout.grid.cells())
  lit.retain(_ => rng.chance(chance))
  lit
}
