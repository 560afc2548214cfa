import ./helpers { board_of, step_at }
import ./layout { Pipe }
import ./sketch { left_of, lights, right_of }

fn after(board: Board, start: Str, drop: Step) -> Lights {
  add_one(board, lights(start), drop).after
}

test "a drop on an empty cell lights it" {
  expect after(board_of("..."), "#.#", step_at(0, 1, :left)) == lights("###")
}

test "a drop on a lit cell carries in the chosen direction, as far as the first empty cell" {
  expect after(board_of("......."), "..###.#", step_at(0, 3, :left)) == lights(".#..#.#")
  expect after(board_of("......."), "..###.#", step_at(0, 3, :right)) == lights("..#..##")
}

test "a carry that finds no empty cell goes down the drain" {
  carry = add_one(board_of("..."), lights("##."), step_at(0, 1, :left))
  expect carry.landing is none and carry.after.is_empty()
}

test "a carry goes round a lit bend, and lands on an empty one" {
  board = board_of(`.. \.`)
  expect after(board, ".. ##", step_at(1, 1, :left)) == lights("#. ..")
  expect after(board, ".. .#", step_at(1, 1, :left)) == lights(".. #.")
}

test "a carry that crosses its own path lands on the cell that it cleared" {
  board = board_of(`/\. \.. ...`)
  expect after(board, "##. ### .#.", step_at(1, 2, :left)) == lights("... .#. .#.")
}

test "two rows and a pipe count to 15 and roll over, as an odometer would" {
  board = board_of(".. ..", pipes: [Pipe { from: left_of(1), to: right_of(0) }])
  var lit = Lights()
  for count in 1..=16 {
    lit = add_one(board, lit, step_at(1, 1, :left)).after
    expect lit.keys().sum(cell => 8 >> (2 * cell.row + cell.column)) == count % 16
  }
}
