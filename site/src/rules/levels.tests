import ./solver { Solver }

test "each level has no loop, and its solution draws its picture" {
  level = all[each(0..all.size)]
  expect level.puzzle().target == sketch.lights(level.picture.sketch)
  expect level.puzzle().grid() == sketch.grid_of(level.picture.sketch)
}

test "no level can be solved in fewer drops than its par" {
  puzzle = all[each(0..all.size)].puzzle()
  var solver = Solver(puzzle.board, puzzle.target, 100_000)
  expect solver.shortest(puzzle.start, puzzle.par() - 1) is :impossible
}

test "no two levels share a picture, since scores are saved under its name" {
  expect Set.of(all.map(level => level.picture)).size == all.size
}

// A level lists its pipes directly, where every other board has to go through `add_pipe`.
test "each level's pipes have free ends on its grid, and its start is the size of its board" {
  level = all[each(0..all.size)]
  var bare = sketch.layout_of(level.layout)
  for pipe in level.pipes { expect bare.add_pipe(pipe.from, pipe.to) }
  expect sketch.grid_of(level.start) == bare.grid
}
