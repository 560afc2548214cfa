import ./solver { Solver }

test "each level has no loop, and its solution draws its picture" {
  level = all[each(0..all.size)]
  expect level.puzzle().target == sketch.lights(level.picture.sketch)
  expect level.puzzle().grid() == sketch.grid_of(level.picture.sketch)
}

test "no level can be solved in fewer drops than its par" {
  puzzle = all[each(0..all.size)].puzzle()
  var solver = Solver(puzzle.board, puzzle.target, 100_000)
  expect solver.shortest(puzzle.start, puzzle.par() - 1) is :impossible
}

test "no two levels share a picture, since scores are saved under its name" {
  expect Set.of(all.map(level => level.picture)).size == all.size
}
