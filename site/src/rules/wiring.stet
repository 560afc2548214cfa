// A board's tracks as bit masks, so that the solver can try drops quickly.
import ./board { Board, all_steps }
import ./grid { Cell, Lights, max_side }
import ./layout { Step }
import ./puzzle { can_drop_on }

pub type Mask = u64

// A drop, and the bit of each cell on its track.
pub data Move { drop: Step, track: List<Mask> }

pub type Wiring {
  pub readonly moves: List<Move> = [],
  // For each cell, the largest sets of cells that a carry could clear on its way to light it.
  feeders: List<List<Mask>> = List.filled(max_side * max_side, []),
  // For each cell, the largest sets of cells that a carry could clear along with it.
  sweeps: List<List<Mask>> = List.filled(max_side * max_side, []),
}

pub fn mask_of(lit: Lights) -> Mask { lit.keys().sum(bit_of) }

fn bit_of(cell: Cell) -> Mask { u64(1) << (cell.row * max_side + cell.column) }

pub fn Wiring.new(board: Board) -> Wiring {
  var wiring = Wiring {}
  for drop in all_steps(board.layout) {
    if not can_drop_on(board, drop.cell) { continue }
    track = board.track(drop).map(step => bit_of(step.cell))
    var passed: Mask = 0
    for bit in track {
      keep_largest(edit wiring.feeders[bit.trailing_zeros()], passed)
      passed |= bit
    }

    for bit in track {
      keep_largest(edit wiring.sweeps[bit.trailing_zeros()], passed)
    }

    wiring.moves.push(Move { drop, track })
  }

  wiring
}

fn keep_largest(edit sets: List<Mask>, set: Mask) {
  if sets.any(other => set & other == set) { return }
  sets.retain(other => set & other != other)
  sets.push(set)
}

pub fn Move.after(self, lit: Mask) -> Mask {
  var now = lit
  for bit in @track {
    now ^= bit
    if now & bit != 0 { break }
  }

  now
}

// Returns false only if this many drops can't turn `lit` into `target`.
pub fn Wiring.might_reach(self, lit: Mask, target: Mask, drops: Int) -> Bool {
  missing = without(target, lit)
  missing.count_ones() <= drops and @might_mend(missing, without(lit, target), drops)
}

// Each missing cell needs a drop of its own, and each stray has to lie on some drop's track.
fn Wiring.might_mend(self, missing: Mask, strays: Mask, drops: Int) -> Bool {
  if strays == 0 { return true }
  if drops <= 0 { return false }
  if missing == 0 {
    return @sweeps[strays.trailing_zeros()].any(
      swept => @might_mend(0, without(strays, swept), drops - 1)
    )
  }

  others = missing & (missing - 1)
  @feeders[missing.trailing_zeros()].any(
    swept => @might_mend(others, without(strays, swept), drops - 1)
  )
}

// `a & ~b` would set the top bits, and numbers past 2^53 are slow in a browser.
fn without(a: Mask, b: Mask) -> Mask { a ^ (a & b) }
