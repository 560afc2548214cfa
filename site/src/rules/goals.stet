// A total's goal is what it would read if the picture were drawn.
import ./grid { Direction, Grid, Lights }
import ./totals { Line, lines, total, worth }

// How far a line is from its goal. `rollover` is what overflows on the way there, if anything.
pub data Standing { line: Line, total: Int, goal: Int, gap: Int, rollover: Int }

pub fn Standing.is_met(self) -> Bool { @total == @goal }

fn standing_of(grid: Grid, lit: Lights, picture: Lights, line: Line) -> Standing {
  (now, goal) = (total(grid, lit, line), total(grid, picture, line))
  rollover = if goal < now { worth(line.length(grid)) } else { 0 }
  Standing { line, total: now, goal, gap: rollover + goal - now, rollover }
}

// One margin's lines, from the top or from the left.
pub fn standings(grid: Grid, lit: Lights, picture: Lights, side: Direction) -> List<Standing> {
  lines(grid, side).map(line => standing_of(grid, lit, picture, line))
}
