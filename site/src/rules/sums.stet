// A carry that turns corners is a chain of ordinary additions, one for each straight run.
import ./board { Board }
import ./carry { Carry, add_one, is_still_lit }
import ./grid { Cell, Grid, Lights }
import ./layout { Layout, Step }
import ./totals { Line, lighting_adds, line_of, total, worth }

pub type Ending = landed | bend | pipe | drain

// `before` and `after` are the line's total as the carry enters the run and as it leaves or lands.
// `carried` is the worth of the bit that left. The run has the cleared steps in `from..to`.
// A bend at the edge can turn a carry straight into a pipe or a drain, which is then its ending.
pub data Sum {
  line: Line,
  before: Int,
  added: Int,
  after: Int,
  carried: Int,
  ending: Ending,
  is_turned: Bool,
  from: Size,
  to: Size,
}

// A run that the carry is still in.
type Run { line: Line, before: Int, added: Int, from: Size }

pub fn sums_of(board: Board, lit: Lights, drop: Step) -> List<Sum> {
  require board.layout.grid.has(drop.cell)
  claim every sum in result { sum.before + sum.added == sum.after + sum.carried }
  claim every sum in result { (sum.ending == :landed) == (sum.carried == 0) }

  // The sums divide the whole carry among them, in order, and each matches its own part.
  spec made = add_one(board, lit, drop)
  claim result.size > 0 and result[0].from == 0 and result[result.size - 1].to == made.cleared.size
  claim every i in 1..result.size {
    result[i].from == result[i - 1].to and result[i - 1].ending != :landed
  }

  claim (result.last()?.ending == :landed) == (made.landing is not none)
  claim (result.last()?.ending == :drain) == (made.landing is none)
  claim every sum in result { matches_carry(board.layout, lit, drop, made, sum) }

  grid = board.layout.grid
  carry = add_one(board, lit, drop)
  var sums = List<Sum>(), now = lit, run = start_run(grid, lit, drop, 0)
  for at, step in carry.cleared {
    invariant identical(now, left_lit(lit, carry.cleared, at))
    invariant every cell: Cell {
      now.has(cell) == is_still_lit(lit, carry.cleared[..at], cell)
    }

    invariant if at < carry.cleared.size {
      is_carrying(run, grid, now, carry.cleared[at].cell)
    } else if carry.landing is some(landing) {
      is_carrying(run, grid, now, landing.cell)
    }

    // The finished sums match the carry, and the run that's still open starts where they end.
    invariant every sum in sums { matches_carry(board.layout, lit, drop, carry, sum) }
    invariant every sum in sums { sum.ending != :landed }
    invariant every i in 0..sums.size {
      sums[i].from == if i == 0 { 0 } else { sums[i - 1].to }
    }

    invariant if at < carry.cleared.size or carry.landing is not none {
      run.from == (sums.last()?.to else 0) and has_run(board.layout, lit, drop, carry, run, at)
    } else {
      sums.last()?.to == at
    }

    invariant if carry.cleared.get(at) is some(next) {
      next.heading == run.line.heading or board.layout.bends.has(next.cell)
    }

    spec earlier = now
    now.swap_remove(step.cell)
    proof lighting_adds(grid, now, earlier, run.line, step.cell)
    proof worth_doubles(board, run.line, step)
    prove board.layout.next(step)
      == if at + 1 < carry.cleared.size { some(carry.cleared[at + 1]) } else { carry.landing }
    ending = ending_at(board, run.line, step) else continue
    carried = 2 * worth(run.line.place_of(grid, step.cell))
    is_turned = step.heading != run.line.heading
    sums.push(run.finish(total(grid, now, run.line), carried, ending, is_turned, at + 1))
    if board.layout.arrival(step) is some(entry) { run = start_run(grid, now, entry, at + 1) }
  }

  if carry.landing is some(landing) {
    proof lighting_adds(grid, now, carry.after, run.line, landing.cell)
    sums.push(run.finish(total(grid, carry.after, run.line), 0, :landed, false, carry.cleared.size))
  }

  sums
}

// The lights once a carry has cleared its first few cells.
spec fn left_lit(lit: Lights, cleared: [Step], count: Int) -> Lights {
  if not (0 < count <= cleared.size) { return lit }
  var left = left_lit(lit, cleared, count - 1)
  left.swap_remove(cleared[count - 1].cell)
  left
}

// The run starts from the real total of the line that the carry entered, and has kept to that line.
spec fn has_run(layout: Layout, lit: Lights, drop: Step, carry: Carry, run: Run, to: Int) -> Bool {
  (grid, line) = (layout.grid, run.line)
  if not (run.from <= to <= carry.cleared.size) { return false }
  way_in = if run.from == 0 { some(drop) } else { layout.arrival(carry.cleared[run.from - 1]) }
  entry = way_in else return false
  grid.has(entry.cell)
    and line == line_of(entry)
    and run.before == total(grid, left_lit(lit, carry.cleared, run.from), line)
    and run.added == worth(line.place_of(grid, entry.cell))
    and (every i in run.from..to { line.has(carry.cleared[i].cell) })
}

// The sum starts as `has_run` says and ends at its line's real total, and what it says that the
// carry left by is there.
spec fn matches_carry(layout: Layout, lit: Lights, drop: Step, carry: Carry, sum: Sum) -> Bool {
  run = Run { line: sum.line, before: sum.before, added: sum.added, from: sum.from }
  if not (sum.from <= sum.to <= carry.cleared.size
      and has_run(layout, lit, drop, carry, run, sum.to)) {
    return false
  }

  if sum.ending == :landed {
    return sum.after == total(layout.grid, carry.after, sum.line) and not sum.is_turned
  }

  sum.from < sum.to
    and sum.after == total(layout.grid, left_lit(lit, carry.cleared, sum.to), sum.line)
    and leaves_by(layout, carry.cleared[sum.to - 1], sum.ending)
    and (not sum.is_turned or layout.bends.has(carry.cleared[sum.to - 1].cell))
}

// At most one ending fits a step, so no pipe or drain can go unnamed.
spec fn leaves_by(layout: Layout, step: Step, ending: Ending) -> Bool {
  is_off_the_edge = layout.grid.neighbor(step.cell, step.heading) is none
  match ending {
    :landed => false
    :bend => layout.bends.has(step.cell) and not is_off_the_edge
    :pipe => is_off_the_edge and layout.next(step) is not none
    :drain => layout.next(step) is none
  }
}

// Whatever is missing from the line's total is in the bit that's being carried to this cell.
spec fn is_carrying(run: Run, grid: Grid, lit: Lights, cell: Cell) -> Bool {
  if not (grid.has(cell) and run.line.has(cell)) { return false }
  run.before + run.added == total(grid, lit, run.line) + worth(run.line.place_of(grid, cell))
}

fn start_run(grid: Grid, lit: Lights, entry: Step, from: Size) -> Run {
  line = line_of(entry)
  Run { line, before: total(grid, lit, line), added: worth(line.place_of(grid, entry.cell)), from }
}

fn Run.finish(self, after: Int, carried: Int, ending: Ending, is_turned: Bool, to: Size) -> Sum {
  Sum {
    line: @line,
    before: @before,
    added: @added,
    after,
    carried,
    ending,
    is_turned,
    from: @from,
    to,
  }
}

// Why a carry leaves its line at this step, or none if it goes straight on.
fn ending_at(board: Board, line: Line, step: Step) -> Ending? {
  if board.layout.grid.neighbor(step.cell, step.heading) is none {
    return if board.layout.overflow(step) is none { :drain } else { :pipe }
  }

  if step.heading != line.heading { :bend } else { none }
}

// A carry that goes straight on comes to the next place of the same line.
proof fn worth_doubles(board: Board, line: Line, step: Step) {
  spec grid = board.layout.grid

  require grid.has(step.cell) and line.has(step.cell)

  claim if ending_at(board, line, step) is none {
    board.layout.next(step) is some(next)
      and grid.has(next.cell)
      and line.has(next.cell)
      and worth(line.place_of(grid, next.cell)) == 2 * worth(line.place_of(grid, step.cell))
  }
}
