import ./carry { add_one }
import ./game { Game }
import ./grid { Lights }
import ./layout { Step }
import ./puzzle { Puzzle }
import ./solver { Solver }
import ./wiring { Mask, mask_of }

const usual_effort = 4000

// The next thing to do, to finish within par. `take_back` is given only if par is out of reach.
// If the search gave up, the advice is `unsure`, with the drops to take back to a way that's known.
pub type Advice = drop(Step) | take_back(Size) | unsure(Size)

// The lights after this many drops, whichever drops they were.
data Position { drops: Int, lit: Mask }

// Gives one puzzle's hints. It remembers every way to par that it finds, since a later search may
// run out of effort before it finds that way again.
pub type Adviser { next_drops: Map<Position, Step> = Map() }

pub fn Adviser.new(puzzle: Puzzle) -> Adviser {
  var adviser = Adviser {}
  adviser.learn(puzzle, 0, puzzle.start, puzzle.solution)
  adviser
}

pub fn Adviser.advise(edit self, game: Game, effort: Int = usual_effort) -> Advice {
  require not game.is_solved()

  // It knows a way from wherever it names a drop or offers to go back to, and never forgets one.
  claim @knows(game, game.drops.size - result.taken_back())
  claim game.drops.size - result.taken_back() < game.puzzle.par()
  claim every position, step in old @next_drops { @next_drops.get(position) == step }

  // It never takes back a drop from which it knew a way.
  claim every kept in 0..min(game.drops.size + 1, game.puzzle.par()) {
    if (old self).knows(game, kept) { game.drops.size - result.taken_back() >= kept }
  }

  puzzle = game.puzzle
  var solver = Solver(puzzle.board, puzzle.target, effort)
  var is_out_of_reach = game.drops.size >= puzzle.par()
  for kept in reverse 0..min(game.drops.size + 1, puzzle.par()) {
    lit = game.lit_after(kept)
    position = Position { drops: kept, lit: mask_of(lit) }
    if not @next_drops.has(position) {
      match solver.shortest(lit, puzzle.par() - kept) {
        :found(way) => @learn(puzzle, kept, lit, way)
        :impossible => is_out_of_reach = true
        :gave_up => continue
      }
    }

    step = @next_drops.get(position) else continue
    since = game.drops.size - kept
    if since == 0 { return :drop(step) }
    return if is_out_of_reach { :take_back(since) } else { :unsure(since) }
  }

  panic("a puzzle's start is always on its solution")
}

spec fn Advice.taken_back(self) -> Size {
  if self is :take_back(count) | :unsure(count) { count } else { 0 }
}

// Whether it knows a way on from the game's first few drops.
spec fn Adviser.knows(self, game: Game, kept: Int) -> Bool {
  0 <= kept <= game.drops.size
    and @next_drops.has(Position { drops: kept, lit: mask_of(game.lit_after(kept)) })
}

// `way` wins from the lights `start`, which took this many drops.
fn Adviser.learn(edit self, puzzle: Puzzle, drops: Size, start: Lights, way: [Step]) {
  var lit = copy start
  for at, step in way {
    _ = @next_drops.get_or_insert(Position { drops: drops + at, lit: mask_of(lit) }, step)
    lit = add_one(puzzle.board, lit, step).after
  }
}
