import ./board { Board }
import ./carry { add_one }
import ./grid { Cell, Grid, Lights }
import ./layout { Step }

// A puzzle comes with a way to draw its picture, so there are no impossible ones.
pub type Puzzle {
  pub readonly title: Text,
  pub readonly board: Board,
  pub readonly start: Lights,
  pub readonly target: Lights,
  pub readonly solution: List<Step>,
}
  claim replay(@board, @start, @solution) is some(drawn) and drawn.same_as(@target)
  claim not @start.same_as(@target)

// The target is whatever the drops draw. Returns none if one isn't allowed, or nothing changes.
pub fn Puzzle.drawn_by(title: Str, board: Board, start: Lights, solution: [Step]) -> Puzzle? {
  target = try replay(board, start, solution)
  if start.same_as(target) { return none }
  Puzzle { title, board, start, target, solution }
}

pub fn Puzzle.par(self) -> Size { @solution.size }
pub fn Puzzle.grid(self) -> Grid { @board.layout.grid }

pub fn can_drop_on(board: Board, cell: Cell) -> Bool {
  board.layout.grid.has(cell) and not board.layout.glass.has(cell)
}

// Returns none if a drop isn't allowed.
pub fn replay(board: Board, start: Lights, drops: [Step]) -> Lights? {
  var lit = start
  for drop in drops {
    if not can_drop_on(board, drop.cell) { return none }
    lit = add_one(board, lit, drop).after
  }

  lit
}

pub type Stars = Int where 1 <= it <= 3

pub fn stars_for(drops: Size, par: Size) -> Stars {
  if drops <= par { 3 } else if drops <= par + 2 { 2 } else { 1 }
}
