// The numbers in the margins. Each row and column has two, one at each end. The place nearest to a
// number is its highest, so a carry always runs toward the number that it's adding to.
import ./board { Board }
import ./carry { add_one }
import ./grid { Cell, Direction, Grid, Index, Lights, max_side }
import ./layout { Layout, RowEnd, Step }

// A row or a column, read so that a carry with this heading goes from low places to high ones.
pub data Line { heading: Direction, index: Index }

pub fn line_of(step: Step) -> Line {
  index = if step.heading.is_horizontal() { step.cell.row } else { step.cell.column }
  Line { heading: step.heading, index }
}

pub fn Line.title(self) -> Text {
  kind = if @heading.is_horizontal() { "Row" } else { "Column" }
  "{kind} {@index + 1}"
}

pub fn Line.has(self, cell: Cell) -> Bool { line_of(Step { cell, heading: @heading }) == self }

pub fn Line.length(self, grid: Grid) -> Int {
  if @heading.is_horizontal() { grid.width } else { grid.height }
}

// Place 0 is the units, place 1 is the twos, and so on.
pub fn Line.place_of(self, grid: Grid, cell: Cell) -> Int {
  match @heading {
    :left => grid.width - 1 - cell.column
    :right => cell.column
    :up => grid.height - 1 - cell.row
    :down => cell.row
  }
}

pub fn Line.cell_at(self, grid: Grid, place: Int) -> Cell {
  require 0 <= place < @length(grid)
  claim @has(result) and @place_of(grid, result) == place

  match @heading {
    :left => Cell { row: @index, column: grid.width - 1 - place }
    :right => Cell { row: @index, column: place }
    :up => Cell { row: grid.height - 1 - place, column: @index }
    :down => Cell { row: place, column: @index }
  }
}

pub fn lines(grid: Grid, heading: Direction) -> List<Line> {
  spec across = if heading.is_horizontal() { grid.height } else { grid.width }
  claim every line: Line {
    result.has(line) == (line.heading == heading and line.index < across)
  }

  count = if heading.is_horizontal() { grid.height } else { grid.width }
  List.filled_by(count, index => Line { heading, index })
}

// What a one is worth in this place.
pub fn worth(place: Int) -> Int {
  require 0 <= place <= max_side

  1 << place
}

pub fn total(grid: Grid, lit: Lights, line: Line) -> Int {
  low_total(grid, lit, line, line.length(grid))
}

// The total of a line's lowest few places. Its binary digits are the line's lights.
fn low_total(grid: Grid, lit: Lights, line: Line, places: Int) -> Int {
  require 0 <= places <= line.length(grid)
  claim 0 <= result < worth(places)
  claim every place in 0..places {
    ((result >> place) & 1 == 1) == lit.has(line.cell_at(grid, place))
  }

  if places == 0 { return 0 }
  top = if lit.has(line.cell_at(grid, places - 1)) { worth(places - 1) } else { 0 }
  top + low_total(grid, lit, line, places - 1)
}

// There's no bend ahead of the drop in its line, and no pipe at the end that it runs toward.
pub spec fn has_straight_run(layout: Layout, drop: Step) -> Bool {
  (grid, line) = (layout.grid, line_of(drop))
  end = RowEnd { row: drop.cell.row, is_left: drop.heading == :left }
  has_bend = any cell, _ in layout.bends {
    line.has(cell) and line.place_of(grid, cell) > line.place_of(grid, drop.cell)
  }

  not has_bend and not (layout.has_pipe_at(end) and drop.heading.is_horizontal())
}

// The rule that a straight carry is binary addition. Whatever is lit, the line counts as an
// odometer does, and nothing else changes.
pub proof fn a_straight_run_adds(board: Board, lit: Lights, drop: Step) {
  require board.layout.grid.has(drop.cell) and has_straight_run(board.layout, drop)
  require add_one(board, lit, drop) returns _  // It does, unless memory runs out.

  spec grid = board.layout.grid
  spec line = line_of(drop)
  spec carry = add_one(board, lit, drop)
  spec answer = total(grid, lit, line) + worth(line.place_of(grid, drop.cell))
  spec rollover = worth(line.length(grid))

  claim total(grid, carry.after, line) == if answer < rollover { answer } else { answer - rollover }
  claim (carry.landing is none) == (answer >= rollover)
  claim every cell: Cell {
    if not line.has(cell) { carry.after.has(cell) == lit.has(cell) }
  }

  prove every i in 0..carry.cleared.size { is_ahead(grid, drop, carry.cleared[i]) } by {
    stays_ahead(board, carry.cleared, i)
  }

  a_carry_in_one_line_adds(board, lit, drop)
}

// The step is in the drop's line, with its heading, and isn't behind it.
spec fn is_ahead(grid: Grid, drop: Step, step: Step) -> Bool {
  line = line_of(drop)
  grid.has(step.cell)
    and line_of(step) == line
    and line.place_of(grid, step.cell) >= line.place_of(grid, drop.cell)
}

proof fn goes_straight(layout: Layout, drop: Step, step: Step) {
  require has_straight_run(layout, drop) and is_ahead(layout.grid, drop, step)
  claim if layout.next(step) is some(next) { is_ahead(layout.grid, drop, next) }
}

proof fn stays_ahead(board: Board, steps: [Step], at: Int) {
  require 0 <= at < steps.size and board.layout.grid.has(steps[0].cell)
  require has_straight_run(board.layout, steps[0])
  require every i in 1..steps.size { board.layout.next(steps[i - 1]) == steps[i] }
  claim is_ahead(board.layout.grid, steps[0], steps[at])

  if at > 0 {
    stays_ahead(board, steps, at - 1)
    goes_straight(board.layout, steps[0], steps[at - 1])
  }
}

// A step toward `a_straight_run_adds`, for a carry that's already known to have kept to its line.
// One that goes down the drain takes with it the bit that the line has no place for.
proof fn a_carry_in_one_line_adds(board: Board, lit: Lights, drop: Step) {
  require board.layout.grid.has(drop.cell)

  spec grid = board.layout.grid
  spec line = line_of(drop)
  spec carry = add_one(board, lit, drop)

  require every step in carry.cleared { line_of(step) == line }
  require if carry.landing is some(landing) { line.has(landing.cell) }

  spec drained = if carry.landing is none { worth(line.length(grid)) } else { 0 }
  spec from = line.place_of(grid, drop.cell)
  claim total(grid, carry.after, line) + drained == total(grid, lit, line) + worth(from)

  prove every i in 0..carry.cleared.size {
    grid.has(carry.cleared[i].cell) and line.place_of(grid, carry.cleared[i].cell) == from + i
  } by {
    places_go_up(board, carry.cleared, line, i)
  }

  spec to = from + carry.cleared.size
  prove every place in from..to {
    line.cell_at(grid, place) == carry.cleared[place - from].cell
  }

  ripple_adds(grid, lit, carry.after, line, from, to, line.length(grid))
}

proof fn places_go_up(board: Board, steps: [Step], line: Line, at: Int) {
  spec grid = board.layout.grid

  require 0 <= at < steps.size and grid.has(steps[0].cell)
  require every step in steps { line_of(step) == line }
  require every i in 1..steps.size { board.layout.next(steps[i - 1]) == steps[i] }

  claim grid.has(steps[at].cell)
  claim line.place_of(grid, steps[at].cell) == line.place_of(grid, steps[0].cell) + at

  if at > 0 { places_go_up(board, steps, line, at - 1) }
}

// Clearing the ones in `from..to` and lighting the place after them adds a one at `from`.
proof fn ripple_adds(
  grid: Grid,
  before: Lights,
  after: Lights,
  line: Line,
  from: Int,
  to: Int,
  places: Int,
) {
  require 0 <= from <= to <= line.length(grid) and 0 <= places <= line.length(grid)
  require every place in 0..places {
    cell = line.cell_at(grid, place)
    if from <= place <= to {
      before.has(cell) == (place < to) and after.has(cell) == (place == to)
    } else {
      before.has(cell) == after.has(cell)
    }
  }

  spec added = if from < places { worth(from) } else { 0 }
  spec carried = if from < places <= to { worth(places) } else { 0 }
  claim low_total(grid, after, line, places) + carried
    == low_total(grid, before, line, places) + added

  if places > 0 { ripple_adds(grid, before, after, line, from, to, places - 1) }
}

// Lighting one cell adds its worth to a line's total.
pub proof fn lighting_adds(grid: Grid, before: Lights, after: Lights, line: Line, cell: Cell) {
  require grid.has(cell) and line.has(cell) and not before.has(cell)
  require every other: Cell { after.has(other) == (before.has(other) or other == cell) }

  spec place = line.place_of(grid, cell)
  claim total(grid, after, line) == total(grid, before, line) + worth(place)

  ripple_adds(grid, before, after, line, place, place, line.length(grid))
}

// Two boards give a line the same total just when they light the same cells of it.
pub proof fn totals_tell_lights_apart(grid: Grid, one: Lights, other: Lights, line: Line) {
  require lines(grid, line.heading).has(line)
  claim (total(grid, one, line) == total(grid, other, line)) == (every cell: Cell {
    if grid.has(cell) and line.has(cell) { one.has(cell) == other.has(cell) }
  })

  low_totals_tell_lights_apart(grid, one, other, line, line.length(grid))
}

proof fn low_totals_tell_lights_apart(
  grid: Grid,
  one: Lights,
  other: Lights,
  line: Line,
  places: Int,
) {
  require lines(grid, line.heading).has(line) and 0 <= places <= line.length(grid)
  claim (low_total(grid, one, line, places) == low_total(grid, other, line, places))
    == (every cell: Cell {
      if grid.has(cell) and line.has(cell) and line.place_of(grid, cell) < places {
        one.has(cell) == other.has(cell)
      }
    })

  if places > 0 {
    low_totals_tell_lights_apart(grid, one, other, line, places - 1)
  }
}
