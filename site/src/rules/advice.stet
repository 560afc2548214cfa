import ./game { Game }
import ./layout { Step }
import ./puzzle { replay }
import ./solver { Solver }

const effort = 4000

// The next thing to do, to finish within par.
pub type Advice = drop(Step) | take_back(Size)

pub fn advise(game: Game) -> Advice {
  puzzle = game.puzzle
  var solver = Solver(puzzle.board, puzzle.target, effort)
  for kept in reverse 0..min(game.drops.size + 1, puzzle.par()) {
    next = next_drop(game, kept, edit solver) else continue
    return if kept == game.drops.size { :drop(next) } else { :take_back(game.drops.size - kept) }
  }

  panic("a puzzle's start is always on its solution")
}

// A drop that keeps par in reach after the game's first few.
fn next_drop(game: Game, kept: Size, edit solver: Solver) -> Step? {
  puzzle = game.puzzle
  lit = game.lit_after(kept)
  if replay(puzzle.board, puzzle.start, puzzle.solution[..kept]) == lit {
    return puzzle.solution[kept]
  }

  :found(way) = solver.shortest(lit, puzzle.par() - kept) else return none
  way.first()
}
