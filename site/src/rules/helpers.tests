import ./board { Board }
import ./grid { Cell, Direction, Index }
import ./layout { Pipe, Step }
import ./sketch

pub fn step_at(row: Index, column: Index, heading: Direction) -> Step {
  Step { cell: Cell { row, column }, heading }
}

pub fn board_of(drawn: Str, pipes: [Pipe] = []) -> Board {
  Board(sketch.layout_of(drawn, pipes: pipes)) catch _ { panic("the test's board has a loop") }
}
