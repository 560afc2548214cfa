// One attempt at a puzzle.
import ./carry { Carry, add_one }
import ./goals { Standing, one_margin_decides, standings }
import ./grid { Cell, Direction, Lights }
import ./layout { Step }
import ./puzzle { Puzzle, can_drop_on, differ_only_on, drawing, replay }
import ./sums { Sum, sums_of }
import ./totals { total }

pub type Game {
  pub readonly puzzle: Puzzle,
  pub readonly drops: List<Step>,
  pub readonly lit: Lights,
}
  // The lights are what the drops have drawn, so no drop goes uncounted.
  claim drawing(@puzzle.board, @puzzle.start, @drops) is some(drawn) and identical(drawn, @lit)
  // The margins see every cell that could be wrong.
  claim differ_only_on(@puzzle.grid(), @lit, @puzzle.target)

pub fn Game.new(puzzle: Puzzle) -> Game {
  claim identical(result.puzzle, puzzle) and result.drops.is_empty() and not result.is_solved()

  Game { puzzle, drops: [], lit: puzzle.start }
}

pub fn Game.is_solved(self) -> Bool {
  claim result == (every cell: Cell { @lit.has(cell) == @puzzle.target.has(cell) })

  @lit.same_as(@puzzle.target)
}

// How many of the picture's cells are still dark, and how many others are lit.
pub fn Game.missing(self) -> Int { @puzzle.target.count(cell => not @lit.has(cell)) }
pub fn Game.strays(self) -> Int { @lit.count(cell => not @puzzle.target.has(cell)) }

pub fn Game.margin(self, side: Direction) -> List<Standing> {
  claim result.all(it => it.is_met()) == @is_solved()

  proof one_margin_decides(@puzzle.grid(), @lit, @puzzle.target, side)
  standings(@puzzle.grid(), @lit, @puzzle.target, side)
}

fn Game.allows(self, cell: Cell) -> Bool { can_drop_on(@puzzle.board, cell) and not @is_solved() }

// A drop on glass, or on a finished picture, is refused and costs nothing.
pub fn Game.drop(edit self, step: Step) -> Carry? {
  spec layout = old @puzzle.board.layout
  claim (result is none)
    == (old @is_solved() or layout.glass.has(step.cell) or not layout.grid.has(step.cell))
  claim if result is none { identical(self, old self) } else { @drops == old @drops + [step] }
  claim identical(@puzzle, old @puzzle)
  claim if result is some(carry) { identical(carry, add_one(@puzzle.board, old @lit, step)) }
  claim if result is not none {
    identical(@lit, add_one(@puzzle.board, old @lit, step).after)
  }

  if not @allows(step.cell) { return none }
  carry = add_one(@puzzle.board, @lit, step)
  @drops.push(step)
  @lit = carry.after
  carry
}

// The board as it was after the first few drops.
pub fn Game.lit_after(self, drops: Size) -> Lights {
  replay(@puzzle.board, @puzzle.start, @drops[..drops]) else panic("a refused drop was recorded")
}

pub fn Game.go_back_to(edit self, drops: Size) {
  require drops <= @drops.size
  claim never panics
  claim identical(@puzzle, old @puzzle) and @drops == (old @drops)[..drops]

  @lit = @lit_after(drops)
  @drops.truncate(drops)
}

pub fn Game.last_sums(self) -> List<Sum> {
  claim result.is_empty() == @drops.is_empty()

  // A carry that landed ends at the total that's in the margin now.
  claim if result.last() is some(sum) and sum.ending == :landed {
    sum.after == total(@puzzle.grid(), @lit, sum.line)
  }

  last = @drops.last() else return []
  sums_of(@puzzle.board, @lit_after(@drops.size - 1), last)
}

// The page never calls this. It's here for its claim, which is that every puzzle can be won.
pub fn play_solution(puzzle: Puzzle) -> Game {
  claim terminates
  claim never panics
  claim identical(result.puzzle, puzzle)
  claim result.is_solved() and result.drops.size <= puzzle.par()

  var game = Game(puzzle)
  for at, step in puzzle.solution {
    invariant identical(game.puzzle, puzzle) and game.drops == puzzle.solution[..at]

    if game.is_solved() { break }
    _ = game.drop(step)
  }

  game
}
