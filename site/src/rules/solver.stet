// Finds the fewest drops that draw a picture, by trying one drop, then two, and so on.
import ./board { Board }
import ./grid { Lights }
import ./layout { Step }
import ./wiring { Mask, Wiring, mask_of }

pub type Outcome = found(List<Step>) | impossible | gave_up

pub type Solver {
  wiring: Wiring,
  target: Mask,
  // How many more positions it may look at. The limit keeps the page from freezing.
  effort: Int,
  // For each position that has been searched, the most drops that weren't enough.
  too_few: Map<Mask, Int> = Map(),
}

type OutOfEffort {}

pub fn Solver.new(board: Board, target: Lights, effort: Int) -> Solver {
  Solver { wiring: Wiring(board), target: mask_of(target), effort }
}

pub fn Solver.shortest(edit self, start: Lights, at_most: Int) -> Outcome {
  for drops in 0..=at_most {
    way = @search(mask_of(start), drops) catch OutOfEffort(_) { return :gave_up }
    if way is some(backward) { return :found(backward.reversed()) }
  }

  :impossible
}

// Returns the drops with the last one first.
fn Solver.search(edit self, lit: Mask, drops: Int) -> List<Step>? fails OutOfEffort {
  if lit == @target { return List<Step>() }
  if not @wiring.might_reach(lit, @target, drops) { return none }
  if @too_few.get(lit) is some(known) and known >= drops { return none }
  if @effort <= 0 { fail OutOfEffort {} }
  @effort -= 1

  for at in 0..@wiring.moves.size {
    var way = @search(@wiring.moves[at].after(lit), drops - 1) else continue
    way.push(@wiring.moves[at].drop)
    return way
  }

  @too_few[lit] = drops
  none
}
