// Designs and puzzles as short text that fits in a link. Anyone can write one, so reading checks
// everything.
//
// A design is its rows, a dot and its pipes, as in "051-000.0l1r". Each cell is a hex digit, which
// adds 1 for a light, 2 for glass, and 4 or 8 for a bend. A puzzle has another dot, its par and its
// solution, as in ".2-02l-11u". The par gives away a link that was cut short between two drops.
import ./board { Board, Loop }
import ./design { Design }
import ./grid { Cell, Direction, Grid, Index, Lights, Side }
import ./layout { Bend, Layout, RowEnd, Step }
import ./puzzle { Puzzle }

// The page makes no longer solution, and a hint for one could take too long to find.
pub const longest_solution = 7

pub type Unusable = garbled | has_loop

pub fn design_code(design: Design) -> Text {
  layout = design.board.layout
  digits = layout.grid.cells().map(cell => cell_code(layout, design.lit, cell))
  rows = digits.chunks(layout.grid.width).map(row => row.join(""))
  pipes = layout.pipes.map(pipe => end_code(pipe.from) + end_code(pipe.to))
  "{rows.join("-")}.{pipes.join("-")}"
}

pub fn puzzle_code(puzzle: Puzzle) -> Text {
  drops = puzzle.solution.map(it => "{it.cell.row}{it.cell.column}{it.heading.name.first_bytes(1)}")
  "{design_code(Design { board: puzzle.board, lit: puzzle.start })}.{drops.size}-{drops.join("-")}"
}

fn cell_code(layout: Layout, lit: Lights, cell: Cell) -> Text {
  bend = layout.bends.get(cell).map(it => Int(it) + 1) else 0
  (Int(lit.has(cell)) + 2 * Int(layout.glass.has(cell)) + 4 * bend).hex(1)
}

fn end_code(end: RowEnd) -> Text { "{end.row}{if end.is_left { "l" } else { "r" }}" }

pub fn read_design(code: Str) -> Design {
  (layout, lit) = read_parts(code) else fail Unusable.garbled
  board = Board(layout) catch Loop(_) { fail Unusable.has_loop }
  Design { board, lit }
}

pub fn read_puzzle(title: Str, code: Str) -> Puzzle {
  (front, some(back)) = code.cut_last('.') else fail Unusable.garbled
  start = read_design(front)
  (par, some(solution)) = back.cut('-') else fail Unusable.garbled
  words = solution.split('-').list()
  if par.to_int() != words.size or words.size > longest_solution { fail Unusable.garbled }
  drops = words.map(word => read_drop(word) else fail Unusable.garbled)
  Puzzle.drawn_by(title, start.board, start.lit, drops) else fail Unusable.garbled
}

fn read_parts(code: Str) -> (Layout, Lights)? {
  (cells, some(pipes)) = code.cut('.') else return none
  rows = cells.split('-').list()
  grid = Grid { width: try Side.of((try rows.first()).size), height: try Side.of(rows.size) }
  if rows.any(row => row.size != grid.width) { return none }

  var layout = Layout { grid }, lit = Lights()
  for cell in grid.cells() {
    digit = Int(try rows[cell.row][cell.column].to_digit(12))
    if digit & 1 != 0 { lit.add(cell) }
    if digit & 2 != 0 { layout.glass.add(cell) }
    if digit >= 4 { layout.bends[cell] = Bend.all[digit / 4 - 1] }
  }

  for word in pipes.split('-') {
    if word.is_empty() { continue }
    [a, b, c, d] = word.bytes else return none
    if not layout.add_pipe(try read_end(a, b), try read_end(c, d)) { return none }
  }

  (layout, lit)
}

fn read_end(row: u8, side: u8) -> RowEnd? {
  if side is not 'l' | 'r' { return none }
  RowEnd { row: try read_index(row), is_left: side == 'l' }
}

fn read_drop(word: Str) -> Step? {
  [row, column, letter] = word.bytes else return none
  heading = try Direction.all.first_where(it => it.name[0] == letter)
  Step { cell: Cell { row: try read_index(row), column: try read_index(column) }, heading }
}

fn read_index(digit: u8) -> Index? { Index.of(try digit.to_digit(10)) }
