// A carry that turns corners is a chain of ordinary additions, one for each straight run.
import ./board { Board }
import ./carry { add_one, is_still_lit }
import ./grid { Cell, Grid, Lights }
import ./layout { Step }
import ./totals { Line, lighting_adds, line_of, total, worth }

pub type Ending = landed | bend | pipe | drain

// `before` and `after` are the line's total as the carry enters the run and as it leaves or lands.
// `carried` is the worth of the bit that left.
pub data Sum { line: Line, before: Int, added: Int, after: Int, carried: Int, ending: Ending }

// A run that the carry is still in.
type Run { line: Line, before: Int, added: Int }

pub fn sums_of(board: Board, lit: Lights, drop: Step) -> List<Sum> {
  require board.layout.grid.has(drop.cell)
  claim every sum in result { sum.before + sum.added == sum.after + sum.carried }
  claim every sum in result { (sum.ending == :landed) == (sum.carried == 0) }

  grid = board.layout.grid
  carry = add_one(board, lit, drop)
  var sums = List<Sum>(), now = lit, run = start_run(grid, lit, drop)
  for at, step in carry.cleared {
    invariant every cell: Cell {
      now.has(cell) == is_still_lit(lit, carry.cleared[..at], cell)
    }

    invariant if at < carry.cleared.size {
      is_carrying(run, grid, now, carry.cleared[at].cell)
    } else if carry.landing is some(landing) {
      is_carrying(run, grid, now, landing.cell)
    }

    spec earlier = now
    now.swap_remove(step.cell)
    proof lighting_adds(grid, now, earlier, run.line, step.cell)
    ending = ending_at(board, run.line, step) else continue
    carried = 2 * worth(run.line.place_of(grid, step.cell))
    sums.push(run.finish(total(grid, now, run.line), carried, ending))
    if board.layout.arrival(step) is some(entry) { run = start_run(grid, now, entry) }
  }

  if carry.landing is some(landing) {
    proof lighting_adds(grid, now, carry.after, run.line, landing.cell)
    sums.push(run.finish(total(grid, carry.after, run.line), 0, :landed))
  }

  sums
}

// Whatever is missing from the line's total is in the bit that's being carried to this cell.
spec fn is_carrying(run: Run, grid: Grid, lit: Lights, cell: Cell) -> Bool {
  if not (grid.has(cell) and run.line.has(cell)) { return false }
  run.before + run.added == total(grid, lit, run.line) + worth(run.line.place_of(grid, cell))
}

fn start_run(grid: Grid, lit: Lights, entry: Step) -> Run {
  line = line_of(entry)
  Run { line, before: total(grid, lit, line), added: worth(line.place_of(grid, entry.cell)) }
}

fn Run.finish(self, after: Int, carried: Int, ending: Ending) -> Sum {
  Sum { line: @line, before: @before, added: @added, after, carried, ending }
}

// Why a carry leaves its line at this step, or none if it goes straight on.
fn ending_at(board: Board, line: Line, step: Step) -> Ending? {
  if step.heading != line.heading { return :bend }
  if board.layout.grid.neighbor(step.cell, step.heading) is not none { return none }
  if board.layout.overflow(step) is none { :drain } else { :pipe }
}
