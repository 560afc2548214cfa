import ./game { Game }
import ./layout { Step }
import ./puzzle { replay }
import ./solver { Outcome, Solver }

const usual_effort = 4000

// The next thing to do, to finish within par. `take_back` is given only if par is out of reach.
// If the search gave up, the advice is `unsure`, with the drops to take back to a way that's known.
pub type Advice = drop(Step) | take_back(Size) | unsure(Size)

pub fn advise(game: Game, effort: Int = usual_effort) -> Advice {
  require not game.is_solved()

  puzzle = game.puzzle
  var solver = Solver(puzzle.board, puzzle.target, effort)
  var is_out_of_reach = game.drops.size >= puzzle.par()
  for kept in reverse 0..min(game.drops.size + 1, puzzle.par()) {
    since = game.drops.size - kept
    match way_on(game, kept, edit solver) {
      :found(way) if since == 0 => return :drop(way[0])
      :found(_) => return if is_out_of_reach { :take_back(since) } else { :unsure(since) }
      :impossible => is_out_of_reach = true
      :gave_up => continue
    }
  }

  panic("a puzzle's start is always on its solution")
}

// Looks for a way to finish within par after the game's first few drops.
fn way_on(game: Game, kept: Size, edit solver: Solver) -> Outcome {
  puzzle = game.puzzle
  lit = game.lit_after(kept)
  if replay(puzzle.board, puzzle.start, puzzle.solution[..kept]) == lit {
    return :found(puzzle.solution[kept..])
  }

  solver.shortest(lit, puzzle.par() - kept)
}
