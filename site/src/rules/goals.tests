import random
import ./helpers { any_board, any_lights }
import ./sketch { grid_of, lights }

test "a line that's past its goal has to roll over, and one that's met has no gap" {
  found = standings(grid_of("... ... ..."), lights(".## #.. #.#"), lights("#.. ... #.#"), :left)
  expect found.map(it => (it.total, it.gap, it.rollover, it.goal))
    == [(3, 1, 0, 4), (4, 4, 8, 0), (5, 0, 0, 5)]
  expect found.map(it => it.is_met()) == [false, false, true]
}

// A line's digits, as they're read from its margin.
fn digits_from(side: Direction, index: Int, grid: Grid, lit: Lights) -> Text {
  cells =
    grid.cells().filter(it => index == if side is :left | :right { it.row } else { it.column })
  digits = cells.map(cell => "{Int(lit.has(cell))}")
  if side is :left | :up { digits.join("") } else { digits.reversed().join("") }
}

test "on any board, a gap is how often an odometer must click to show the goal" (seed: u32) {
  var rng = random.new(seed)
  board = any_board(edit rng)
  (grid, side) = (board.layout.grid, Direction.all[rng.below(4)])
  (lit, picture) = (any_lights(board, 0.5, edit rng), any_lights(board, 0.5, edit rng))
  found = standings(grid, lit, picture, side)
  expect found.size == if side is :left | :right { grid.height } else { grid.width }
  for index, standing in found {
    (shown, wanted) = (digits_from(side, index, grid, lit), digits_from(side, index, grid, picture))
    expect shown.parse_digits(2) == standing.total and wanted.parse_digits(2) == standing.goal
    var reading = standing.total, clicks = 0, lost = 0
    while reading != standing.goal {
      clicks += 1
      reading += 1
      if reading == 2.pow(shown.size) { lost += replace(edit reading, 0) }
    }

    expect (standing.gap, standing.rollover) == (clicks, lost)
  }
}
