// Makes a puzzle by playing backward from its picture.
import random { Rng }
import ./board { Board, all_steps }
import ./grid { Cell, Lights }
import ./layout { Step }
import ./puzzle { Puzzle, can_drop_on }

// A drop that could have been the last one, with the cells that it cleared and the one that it lit.
type Undoing { drop: Step, cleared: List<Cell>, landing: Cell? }

// Returns none if the drops happen to cancel out. The solution may not be the shortest.
pub fn scramble(title: Str, board: Board, picture: Lights, drops: Size, edit rng: Rng) -> Puzzle? {
  var lit = picture, solution = List<Step>()
  for _ in 0..drops {
    choices = all_steps(board.layout).filter_map(drop => undoing_of(board, lit, drop))
    chosen = choices[try rng.weighted(choices.map(appeal))]
    lit.extend(chosen.cleared)
    if chosen.landing is some(cell) { lit.swap_remove(cell) }
    solution.push(chosen.drop)
  }

  Puzzle.drawn_by(title, board, lit, solution.reversed())
}

// Taking a one away borrows from the first lit cell on the track, and lights the cells before it.
fn undoing_of(board: Board, lit: Lights, drop: Step) -> Undoing? {
  if not can_drop_on(board, drop.cell) { return none }
  var cleared = List<Cell>()
  for step in board.track(drop) {
    if lit.has(step.cell) { return Undoing { drop, cleared, landing: step.cell } }
    if cleared.has(step.cell) { return none }
    cleared.push(step.cell)
  }

  Undoing { drop, cleared, landing: none }
}

// Long ripples are the fun of it, and one that lands is better than one that drains away.
fn appeal(undoing: Undoing) -> F64 {
  length = F64(min(undoing.cleared.size, 6) + 1)
  length * length * (if undoing.landing is none { 0.1 } else { 1.0 })
}
