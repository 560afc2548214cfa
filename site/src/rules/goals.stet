// A total's goal is what it would read if the picture were drawn.
import ./grid { Cell, Direction, Grid, Lights }
import ./layout { Step }
import ./totals { Line, line_of, lines, total, totals_tell_lights_apart, worth }

// How far a line is from its goal. `rollover` is what overflows on the way there, if anything.
pub data Standing { line: Line, total: Int, goal: Int, gap: Int, rollover: Int }

pub fn Standing.is_met(self) -> Bool { @total == @goal }

// The ledger's sum goes from the line's total to its goal, and no smaller gap would get there.
pub spec fn has_least_gap(sum: Standing, grid: Grid, lit: Lights, picture: Lights) -> Bool {
  full_turn = worth(sum.line.length(grid))
  sum.total == total(grid, lit, sum.line)
    and sum.goal == total(grid, picture, sum.line)
    and sum.gap >= 0
    and sum.total + sum.gap == sum.rollover + sum.goal
    and (sum.rollover == 0 or sum.rollover == full_turn)
    and (every less in 0..sum.gap { (sum.total + less) % full_turn != sum.goal })
    and sum.is_met() == (sum.gap == 0)
}

fn standing_of(grid: Grid, lit: Lights, picture: Lights, line: Line) -> Standing {
  claim result.line == line and has_least_gap(result, grid, lit, picture)

  (now, goal) = (total(grid, lit, line), total(grid, picture, line))
  rollover = if goal < now { worth(line.length(grid)) } else { 0 }
  Standing { line, total: now, goal, gap: rollover + goal - now, rollover }
}

// One margin's lines, from the top or from the left.
pub fn standings(grid: Grid, lit: Lights, picture: Lights, side: Direction) -> List<Standing> {
  claim result.map(it => it.line) == lines(grid, side)
  claim every standing in result { has_least_gap(standing, grid, lit, picture) }

  lines(grid, side).map(line => standing_of(grid, lit, picture, line))
}

pub proof fn one_margin_decides(grid: Grid, lit: Lights, picture: Lights, side: Direction) {
  spec margin = standings(grid, lit, picture, side)
  claim margin.all(it => it.is_met()) == (every cell: Cell {
    if grid.has(cell) { lit.has(cell) == picture.has(cell) }
  })

  prove every line in lines(grid, side) {
    (total(grid, lit, line) == total(grid, picture, line)) == (every cell: Cell {
      if grid.has(cell) and line.has(cell) { lit.has(cell) == picture.has(cell) }
    })
  } by {
    totals_tell_lights_apart(grid, lit, picture, line)
  }

  prove every cell: Cell {
    if grid.has(cell) { lines(grid, side).has(line_of(Step { cell, heading: side })) }
  }
}
