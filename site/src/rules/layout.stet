// A layout says where a carry goes next. It may have a loop in it, so only a Board can be played.
import ./grid { Cell, Direction, Grid, Index }

// The margins have room for this many.
pub const max_pipes = 3

// A bend is a diagonal mirror. A rising one leans like "/", and a falling one like "\".
pub type Bend = rising | falling

pub table turn(bend: Bend, heading: Direction) -> Direction {
  :rising  | :left  => :down
  :rising  | :down  => :left
  :rising  | :right => :up
  :rising  | :up    => :right
  :falling | :left  => :up
  :falling | :up    => :left
  :falling | :right => :down
  :falling | :down  => :right
}

pub data RowEnd { row: Index, is_left: Bool }

// A pipe takes what overflows at either of its ends to the other.
pub data Pipe { from: RowEnd, to: RowEnd } where from.row != to.row

// A carry at a cell, and the way that it will go if it has to leave.
pub data Step { cell: Cell, heading: Direction }

pub data Layout {
  grid: Grid,
  bends: Map<Cell, Bend> = Map(),
  pipes: List<Pipe> = [],
  // A carry can pass under glass, but nothing can be dropped on it.
  glass: Set<Cell> = Set(),
}

pub spec fn Layout.has_pipe_at(self, end: RowEnd) -> Bool {
  any pipe in @pipes { pipe.from == end or pipe.to == end }
}

pub spec fn Layout.are_pipes_on_grid(self) -> Bool {
  every pipe in @pipes { pipe.from.row < @grid.height and pipe.to.row < @grid.height }
}

// Returns false unless the ends are free and in different rows, and there's room for another pipe.
pub fn Layout.add_pipe(edit self, from: RowEnd, to: RowEnd) -> Bool {
  claim if (old self).are_pipes_on_grid() { @are_pipes_on_grid() }
  spec is_taken = (old self).has_pipe_at(from) or (old self).has_pipe_at(to)
  spec joins_rows = from.row != to.row and max(from.row, to.row) < old @grid.height
  claim result == (joins_rows and not is_taken and old @pipes.size < max_pipes)
  claim if result { @pipes == old @pipes + [Pipe { from, to }] } else { identical(self, old self) }

  are_free = [from, to].all(end => end.row < @grid.height and @other_end(end) is none)
  if not are_free or from.row == to.row or @pipes.size >= max_pipes { return false }
  @pipes.push(Pipe { from, to })
  true
}

pub fn Layout.other_end(self, end: RowEnd) -> RowEnd? {
  claim (result is not none) == @has_pipe_at(end)
  claim if result is some(other) { other.row != end.row }
  claim if result is some(other) {
    any pipe in @pipes {
      (pipe.from, pipe.to) == (end, other) or (pipe.to, pipe.from) == (end, other)
    }
  }

  pipe = try @pipes.first_where(it => it.from == end or it.to == end)
  if pipe.from == end { pipe.to } else { pipe.from }
}

// Where a carry comes in again after it leaves by the grid's edge. Every edge that has no pipe has
// a drain, and there this returns none.
pub fn Layout.overflow(self, step: Step) -> Step? {
  claim if result is some(entry) { @grid.has(entry.cell) and entry.cell.row != step.cell.row }

  if not step.heading.is_horizontal() { return none }
  end = try @other_end(RowEnd { row: step.cell.row, is_left: step.heading == :left })
  if end.row >= @grid.height { return none }
  if end.is_left {
    return Step { cell: Cell { row: end.row, column: 0 }, heading: :right }
  }

  Step { cell: Cell { row: end.row, column: @grid.width - 1 }, heading: :left }
}

// The next cell that a carry comes to, and its heading on the way in.
pub fn Layout.arrival(self, step: Step) -> Step? {
  cell = @grid.neighbor(step.cell, step.heading) else return @overflow(step)
  Step { cell, heading: step.heading }
}

// The step after this one, or none if the carry goes down a drain.
pub fn Layout.next(self, step: Step) -> Step? {
  claim if result is some(next) { @grid.has(next.cell) }

  // A carry never vanishes in the middle of the board.
  claim if result is none { @grid.neighbor(step.cell, step.heading) is none }

  // Nor at a pipe, as long as every pipe joins two rows of the grid.
  claim if result is none and step.heading.is_horizontal() and @are_pipes_on_grid() {
    not @has_pipe_at(RowEnd { row: step.cell.row, is_left: step.heading == :left })
  }

  arrival = try @arrival(step)
  bend = @bends.get(arrival.cell) else return arrival
  Step { cell: arrival.cell, heading: turn(bend, arrival.heading) }
}
