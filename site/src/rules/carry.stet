// What happens when a one is dropped on a cell.
import ./board { Board }
import ./grid { Cell, Lights }
import ./layout { Step }

// The lit cells that a drop cleared, in order, and the empty one that it lit. There's no landing if
// the carry went down a drain. `after` is the board that it left.
pub data Carry { cleared: List<Step>, landing: Step?, after: Lights }

pub fn Carry.path(self) -> List<Step> {
  if @landing is some(landing) { @cleared + [landing] } else { @cleared }
}

pub fn add_one(board: Board, lit: Lights, drop: Step) -> Carry {
  require board.layout.grid.has(drop.cell)
  claim terminates
  claim never panics

  // The carry starts at the drop and follows the track, so it has no landing only at a drain.
  claim result.cleared.is_empty() or result.cleared[0] == drop
  claim every i in 1..result.cleared.size {
    board.layout.next(result.cleared[i - 1]) == result.cleared[i]
  }

  claim if result.cleared.last() is some(last) {
    result.landing == board.layout.next(last)
  } else {
    result.landing == drop
  }

  // It passes only cells that are still lit when it reaches them, and lands on one that isn't.
  claim every i in 0..result.cleared.size {
    is_still_lit(lit, result.cleared[..i], result.cleared[i].cell)
  }

  claim if result.landing is some(landing) { not is_still_lit(lit, result.cleared, landing.cell) }

  // No other cell changes.
  claim every cell: Cell {
    result.after.has(cell)
      == (is_still_lit(lit, result.cleared, cell) or result.landing?.cell == cell)
  }

  // One bit went in, so a carry never lights more than one cell.
  claim result.after.size <= lit.size + 1

  var after = copy lit
  track = board.track(drop)
  for at, step in track {
    invariant every cell: Cell { after.has(cell) == is_still_lit(lit, track[..at], cell) }

    if not after.has(step.cell) {
      after.add(step.cell)
      return Carry { cleared: track[..at], landing: step, after }
    }

    after.swap_remove(step.cell)
  }

  Carry { cleared: track, landing: none, after }
}

pub spec fn is_still_lit(lit: Lights, cleared: [Step], cell: Cell) -> Bool {
  lit.has(cell) and (every i in 0..cleared.size { cleared[i].cell != cell })
}
