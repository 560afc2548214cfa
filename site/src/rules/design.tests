import ./board { Loop }
import ./helpers { step_at }
import ./puzzle { replay }
import ./sketch { left_of, right_of }

test "the spiral rolls over into its middle cell on the fourth drop" {
  design = spiral()
  lit = replay(design.board, design.lit, List.filled(4, step_at(6, 6, :left)))
  expect lit == Set.of([Cell { row: 3, column: 3 }])
}

test "taking a bend away can close a loop too" {
  var design = blank()
  in_the_way = Cell { row: 0, column: 1 }
  design.toggle_bend(in_the_way, :rising)
  design.toggle_bend(Cell { row: 0, column: 0 }, :rising)
  design.toggle_bend(Cell { row: 0, column: 2 }, :falling)
  design.toggle_bend(Cell { row: 2, column: 0 }, :falling)
  design.toggle_bend(Cell { row: 2, column: 2 }, :rising)
  expect design.toggle_bend(in_the_way, :rising) fails Loop { .. }
}

test "a pipe needs two free ends in different rows, and there are at most three" {
  var design = blank()
  expect not design.add_pipe(left_of(0), right_of(0))
  expect design.add_pipe(left_of(0), left_of(1))
  expect not design.add_pipe(left_of(2), left_of(1))
  expect design.add_pipe(left_of(2), left_of(3)) and design.add_pipe(left_of(4), left_of(5))
  expect not design.add_pipe(left_of(6), right_of(5))
}

test "a pipe is taken away by either of its ends, and the others stay" {
  var design = blank()
  expect design.add_pipe(left_of(0), right_of(1)) and design.add_pipe(left_of(1), left_of(2))
  design.remove_pipe(each(left_of(0), right_of(1)))
  expect design.board.layout.pipes.map(pipe => pipe.from) == [left_of(1)]
}
