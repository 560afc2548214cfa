import ./board { Board }
import ./carry { add_one }
import ./grid { Cell, Grid, Lights }
import ./layout { Step }

// A puzzle comes with a way to draw its picture, so there are no impossible ones.
pub type Puzzle {
  pub readonly title: Text,
  pub readonly board: Board,
  pub readonly start: Lights,
  pub readonly target: Lights,
  pub readonly solution: List<Step>,
}
  claim drawing(@board, @start, @solution) is some(drawn) and drawn.same_as(@target)
  claim not @start.same_as(@target)
  claim differ_only_on(@board.layout.grid, @start, @target)

pub spec fn differ_only_on(grid: Grid, one: Lights, other: Lights) -> Bool {
  every cell: Cell { grid.has(cell) or one.has(cell) == other.has(cell) }
}

// The target is whatever the drops draw. Returns none if one isn't allowed, or nothing changes.
pub fn Puzzle.drawn_by(title: Str, board: Board, start: Lights, solution: [Step]) -> Puzzle? {
  claim (result is not none)
    == (drawing(board, start, solution) is some(drawn) and not start.same_as(drawn))
  claim if result is some(made) {
    identical(made.board, board) and identical(made.start, start) and made.solution == solution
  }

  target = try replay(board, start, solution)
  if start.same_as(target) { return none }
  Puzzle { title, board, start, target, solution }
}

pub fn Puzzle.par(self) -> Size { @solution.size }
pub fn Puzzle.grid(self) -> Grid { @board.layout.grid }

pub fn can_drop_on(board: Board, cell: Cell) -> Bool {
  board.layout.grid.has(cell) and not board.layout.glass.has(cell)
}

// What some drops draw, or none if one isn't allowed.
pub spec fn drawing(board: Board, start: Lights, drops: [Step]) -> Lights? {
  claim (result is not none) == (every drop in drops { can_drop_on(board, drop.cell) })

  last = drops.last() else return start
  lit = try drawing(board, start, drops[..drops.size - 1])
  if can_drop_on(board, last.cell) { add_one(board, lit, last).after } else { none }
}

pub fn replay(board: Board, start: Lights, drops: [Step]) -> Lights? {
  claim never panics
  claim identical(result, drawing(board, start, drops))
  claim if result is some(drawn) { differ_only_on(board.layout.grid, start, drawn) }

  var lit = start
  for at, drop in drops {
    invariant identical(some(lit), drawing(board, start, drops[..at]))
    invariant differ_only_on(board.layout.grid, start, lit)

    if not can_drop_on(board, drop.cell) { return none }
    lit = add_one(board, lit, drop).after
  }

  lit
}

pub type Stars = Int where 1 <= it <= 3

pub fn stars_for(drops: Size, par: Size) -> Stars {
  if drops <= par { 3 } else if drops <= par + 2 { 2 } else { 1 }
}
