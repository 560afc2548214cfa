// Puzzles that are made to order.
import random { Rng }
import ./board { Board, Loop }
import ./grid { Grid, Lights }
import ./layout { Layout, RowEnd }
import ./pictures { Picture }
import ./puzzle { Puzzle }
import ./scramble { scramble }
import ./sketch
import ./solver { Solver }

const attempts = 20
const effort = 300

pub table Difficulty | title: Str | drops: Size | bends: Size | pipes: Size | panes: Size {
  gentle             | "Gentle"   | 3           | 2           | 0           | 0
  tricky             | "Tricky"   | 5           | 4           | 1           | 0
  fiendish           | "Fiendish" | 7           | 6           | 3           | 5
}

// The same number always gives the same puzzle.
pub fn lucky_puzzle(difficulty: Difficulty, number: Int) -> Puzzle? {
  var rng = random.stream(number, Int(difficulty))
  picture = try rng.choice(Picture.all.filter(it => sketch.grid_of(it.sketch).width >= 5))
  board = random_board(sketch.grid_of(picture.sketch), difficulty, edit rng)
  puzzle_from(picture.title, board, sketch.lights(picture.sketch), difficulty, edit rng)
}

// Scrambles until the solver finds no shortcut, or else settles for the hardest that it has seen.
pub fn puzzle_from(
  title: Str,
  board: Board,
  picture: Lights,
  difficulty: Difficulty,
  edit rng: Rng,
) -> Puzzle? {
  var made = List<Puzzle>()
  for _ in 0..attempts {
    scrambled = scramble(title, board, picture, difficulty.drops, edit rng) else continue
    made.push(shortened(scrambled) else return scrambled)
  }

  made.max_by(puzzle => puzzle.par())
}

fn shortened(puzzle: Puzzle) -> Puzzle? {
  var solver = Solver(puzzle.board, puzzle.target, effort)
  :found(way) = solver.shortest(puzzle.start, puzzle.par() - 1) else return none
  Puzzle.drawn_by(puzzle.title, puzzle.board, puzzle.start, way)
}

fn random_board(grid: Grid, difficulty: Difficulty, edit rng: Rng) -> Board {
  loop {
    return Board(random_layout(grid, difficulty, edit rng)) catch Loop(_) { continue }
  }
}

fn random_layout(grid: Grid, difficulty: Difficulty, edit rng: Rng) -> Layout {
  cells = rng.sample(grid.cells(), difficulty.bends + difficulty.panes)
  var made = Layout { grid, glass: Set.of(cells[difficulty.bends..]) }
  for cell in cells[..difficulty.bends] {
    made.bends[cell] = if rng.chance(0.5) { :rising } else { :falling }
  }

  while made.pipes.size < difficulty.pipes {
    _ = made.add_pipe(random_end(grid, edit rng), random_end(grid, edit rng))
  }

  made
}

fn random_end(grid: Grid, edit rng: Rng) -> RowEnd {
  RowEnd { row: rng.below(grid.height), is_left: rng.chance(0.5) }
}
