import random
import ./board { all_steps }
import ./helpers { any_board, any_lights, board_of, step_at }
import ./layout { Layout, Pipe }
import ./sketch { left_of, lights, right_of }

fn figures(sums: [Sum]) -> List<Text> {
  sums.map(sum => {
    turn = if sum.is_turned and sum.ending != :bend { "bend " } else { "" }
    "{sum.before}+{sum.added}={sum.after}+{sum.carried} {turn}{sum.ending.name}"
  })
}

test "a straight carry is one sum" {
  sums = sums_of(board_of("....."), lights("..###"), step_at(0, 3, :left))
  expect figures(sums) == ["7+2=9+0 landed"]
}

test "a carry through a pipe and a bend to a drain is three sums" {
  board = board_of(`... .\. ...`, pipes: [Pipe { from: left_of(2), to: right_of(1) }])
  sums = sums_of(board, lights(".#. ### ###"), step_at(2, 1, :left))
  expect figures(sums) == ["7+2=1+8 pipe", "7+1=4+4 bend", "4+4=0+8 drain"]
  expect sums.map(sum => "{sum.line.heading.name} {sum.line.index}") == ["left 2", "left 1", "up 1"]
}

test "a carry that crosses its own path finds the crossing already cleared" {
  sums = sums_of(board_of(`/\. \.. ...`), lights("##. ### .#."), step_at(1, 2, :left))

  // The middle column was 7 before the drop, and has lost two of its lights when it's entered.
  expect figures(sums) == ["7+1=0+8 bend", "4+4=0+8 bend", "2+2=0+4 bend", "4+2=6+0 landed"]
  expect sums.map(sum => "{sum.line.heading.arrow}{sum.line.index}") == ["←1", "↑0", "→0", "↓1"]
}

test "a carry that lands on a dark bend hasn't turned, so it's one sum" {
  sums = sums_of(board_of(`.. \.`), lights(".. .#"), step_at(1, 1, :left))
  expect figures(sums) == ["1+1=2+0 landed"]
}

test "a bend at the edge that turns a carry straight into a drain starts no new sum" {
  sums = sums_of(board_of(`\.`), lights("##"), step_at(0, 1, :left))
  expect figures(sums) == ["3+1=0+4 bend drain"]
}

// A plain model of the machine, written from README.md. It calls none of the real rules, and it
// works out each run by adding, where the real code counts the lights.
type Walker { x: Int, y: Int, dx: Int, dy: Int }

fn Walker.cell(self) -> Cell { Cell { row: @y, column: @x } }

fn Walker.is_on(self, grid: Grid) -> Bool { 0 <= @x < grid.width and 0 <= @y < grid.height }

fn Walker.moved(self, cells: Int) -> Walker {
  Walker { ..self, x: @x + cells * @dx, y: @y + cells * @dy }
}

// Reads the line that it's on as a binary number, starting from the end that it faces.
fn Walker.reading(self, grid: Grid, lit: Lights) -> Int {
  var number = 0
  for cells in reverse -6..=6 {
    other = @moved(cells)
    if other.is_on(grid) { number = 2 * number + Int(lit.has(other.cell())) }
  }

  number
}

// Moves on one cell, or through a pipe. Returns none at a drain.
fn Walker.onward(self, layout: Layout) -> Walker? {
  if @moved(1).is_on(layout.grid) { return @moved(1) }
  for pipe in layout.pipes {
    for (near, far) in [(pipe.from, pipe.to), (pipe.to, pipe.from)] {
      if near.row != @y or @dx != (if near.is_left { -1 } else { 1 }) { continue }
      if far.is_left { return Walker { x: 0, y: far.row, dx: 1, dy: 0 } }
      return Walker { x: layout.grid.width - 1, y: far.row, dx: -1, dy: 0 }
    }
  }

  none
}

fn Walker.way_out(self, layout: Layout) -> Text {
  if @onward(layout) is none { "drain" } else { "pipe" }
}

fn plain_figures(layout: Layout, edit lit: Lights, start: Walker) -> List<Text> {
  grid = layout.grid
  var tape = List<Text>(), at = start, is_first_cell = true
  loop {
    (before, added) = (at.reading(grid, lit), at.reading(grid, Set.of([at.cell()])))
    var carried = added, ending = ""
    while ending == "" {
      if lit.add(at.cell()) { return tape + ["{before}+{added}={before + added}+0 landed"] }
      lit.swap_remove(at.cell())
      carried *= 2
      if layout.bends.get(at.cell()) is some(bend) and not is_first_cell {
        sign = if bend == :rising { -1 } else { 1 }
        at = Walker { ..at, dx: sign * at.dy, dy: sign * at.dx }
        ending = if at.moved(1).is_on(grid) { "bend" } else { "bend {at.way_out(layout)}" }
      } else if at.moved(1).is_on(grid) {
        at = at.moved(1)
      } else {
        ending = at.way_out(layout)
      }

      is_first_cell = false
    }

    tape.push("{before}+{added}={before + added - carried}+{carried} {ending}")
    at = at.onward(layout) else return tape
  }
}

test "on any board, every drop leaves the lights and the sums that a plain model does" (seed: u32) {
  set_time_limit(120s)
  var rng = random.new(seed)
  board = any_board(edit rng)
  lit = any_lights(board, 0.85, edit rng)
  for drop in all_steps(board.layout) {
    (cell, heading) = (drop.cell, drop.heading)
    start = Walker { x: cell.column, y: cell.row, dx: heading.dx, dy: heading.dy }
    var plain = copy lit
    expect figures(sums_of(board, lit, drop)) == plain_figures(board.layout, edit plain, start)
    expect add_one(board, lit, drop).after == plain
  }
}
