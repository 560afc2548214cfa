import random
import ./board { all_steps }
import ./carry { add_one }
import ./helpers { any_board, any_lights, board_of }
import ./layout { Pipe }
import ./puzzle { can_drop_on, replay }
import ./sketch { left_of, lights, right_of }

// Every picture that can be drawn, with its fewest drops. This uses the real carry and no pruning.
fn distances_from(board: Board, start: Lights) -> List<(Lights, Int)> {
  cells = board.layout.grid.cells()
  drops = all_steps(board.layout).filter(step => can_drop_on(board, step.cell))
  var reached: List<(Lights, Int)> = [(start, 0)], seen = Set<List<Bool>>(), at = 0
  seen.add(cells.map(cell => start.has(cell)))
  while at < reached.size {
    for drop in drops {
      next = add_one(board, reached[at].0, drop).after
      if seen.add(cells.map(cell => next.has(cell))) { reached.push((next, reached[at].1 + 1)) }
    }

    at += 1
  }

  reached
}

test "on small boards, the solver agrees with a plain search about every picture" {
  set_time_limit(120s)
  pipe = Pipe { from: left_of(2), to: right_of(1) }
  board = board_of(each("... ... ...", `/\. \.. ...`, `.o. o/. ..o`), pipes: [pipe])
  start = lights(each("### ### ###", "#.# .## #.."))
  for (target, distance) in distances_from(board, start) {
    var solver = Solver(board, target, 1_000_000)
    :found(way) = solver.shortest(start, distance) else panic("no way was found")
    expect way.size == distance and replay(board, start, way) == target
  }
}

test "the solver tells having too few drops from running out of effort" {
  var patient = Solver(board_of("oo."), lights("#.."), 100)
  expect patient.shortest(Lights(), 3) is :impossible
  expect patient.shortest(Lights(), 4) is :found(_)
  var hasty = Solver(board_of("oo."), lights("#.."), 2)
  expect hasty.shortest(Lights(), 4) is :gave_up
}

// A solver that pruned too much would call a level's par the least, or par lost, when it isn't.
test "on any board, the solver finds a way to whatever a few drops have drawn" (seed: u32) {
  set_time_limit(120s)
  var rng = random.new(seed)
  board = any_board(edit rng)
  start = any_lights(board, 0.75, edit rng)
  drops = rng.sample(all_steps(board.layout).filter(step => can_drop_on(board, step.cell)), 3)
  target = replay(board, start, drops) else panic("a drop was refused")
  var solver = Solver(board, target, 1_000_000)
  :found(way) = solver.shortest(start, drops.size) else panic("no way was found")
  expect way.size <= drops.size and replay(board, start, way) == target
}
