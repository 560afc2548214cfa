import ./helpers { board_of, step_at }
import ./sketch { grid_of, lights }

test "each margin reads its line with the nearest place as the highest" {
  picture = "##.# ..#. #..."
  (grid, lit) = (grid_of(picture), lights(picture))
  totals = Direction.all.map(heading => lines(grid, heading).map(line => total(grid, lit, line)))
  expect totals[Int(Direction.left)] == [13, 2, 8]
  expect totals[Int(Direction.right)] == [11, 4, 1]
  expect totals[Int(Direction.up)] == [5, 4, 2, 4]
  expect totals[Int(Direction.down)] == [5, 1, 2, 1]
}

test "drops on the widest row add up as numbers do, apart from what drains" (places: List<Index>) {
  board = board_of(".......")
  var lit = Lights(), expected = 0
  for place in places {
    drop = step_at(0, place, :right)
    lit = add_one(board, lit, drop).after
    expected = (expected + 2.pow(place)) % 128
    expect total(board.layout.grid, lit, line_of(drop)) == expected
  }
}
