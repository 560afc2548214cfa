// Where the machine's parts are drawn. The origin is the top left corner of the grid.
import ../rules/grid { Cell, Direction, Grid, opposite }
import ../rules/layout { Layout, RowEnd, Step }
import ../rules/totals { Line, line_of, lines }

// The distance from one cell to the next.
pub const pitch = 100

const digit_clearance = 24
const drain_offset = 6
const first_lane = 26
const lane_width = 12

// How far a goal is below its total, and how much further it reaches to each side.
const goal_drop = 42
const goal_overhang = 14

pub data Point { x: Int, y: Int }

pub fn center(cell: Cell) -> Point {
  Point { x: cell.column * pitch + pitch / 2, y: cell.row * pitch + pitch / 2 }
}

// The point that's this far past the side of the cell that the step leaves by.
pub fn beyond(step: Step, distance: Int) -> Point {
  from = center(step.cell)
  reach = pitch / 2 + distance
  Point { x: from.x + step.heading.dx * reach, y: from.y + step.heading.dy * reach }
}

// The step by which a carry runs off the end of a line.
pub fn exit_of(grid: Grid, line: Line) -> Step {
  Step { cell: line.cell_at(grid, line.length(grid) - 1), heading: line.heading }
}

pub fn exit_at(grid: Grid, end: RowEnd) -> Step {
  exit_of(grid, Line { heading: if end.is_left { :left } else { :right }, index: end.row })
}

pub fn drains(layout: Layout) -> List<Point> {
  // Wherever a carry can drain there's a mark, and there's none where it would go on.
  claim every step: Step {
    if layout.grid.has(step.cell) {
      result.has(beyond(step, drain_offset)) == (layout.next(step) is none)
    }
  }

  exits(layout.grid)
    .filter(exit => layout.next(exit) is none)
    .map(exit => beyond(exit, drain_offset))
}

// Every step that runs off the grid.
fn exits(grid: Grid) -> List<Step> {
  claim every step: Step {
    result.has(step) == (grid.has(step.cell) and grid.neighbor(step.cell, step.heading) is none)
  }

  all_lines = Direction.all.flat_map(heading => lines(grid, heading))
  prove every step: Step {
    if grid.has(step.cell) and grid.neighbor(step.cell, step.heading) is none {
      lines(grid, step.heading).has(line_of(step))
        and all_lines.has(line_of(step))
        and exit_of(grid, line_of(step)) == step
    }
  }

  all_lines.map(line => exit_of(grid, line))
}

// The totals of the rows stand clear of the pipes, each of which has a lane of its own.
fn total_offset(layout: Layout, heading: Direction) -> Int {
  if heading.is_horizontal() { 55 + lane_width * layout.pipes.size } else { 44 }
}

pub fn total_position(layout: Layout, line: Line, has_goals: Bool) -> Point {
  if not has_goals {
    return beyond(exit_of(layout.grid, line), total_offset(layout, line.heading))
  }

  goal = goal_position(layout, line)
  Point { ..goal, y: goal.y - goal_drop }
}

// A goal goes under its total, since a phone has more height to spare than width.
pub fn goal_position(layout: Layout, line: Line) -> Point {
  room = if line.heading.is_horizontal() { goal_overhang } else { goal_drop / 2 }
  between = beyond(exit_of(layout.grid, line), total_offset(layout, line.heading) + room)
  Point { ..between, y: between.y + goal_drop / 2 }
}

pub fn view_box(layout: Layout, has_goals: Bool) -> Text {
  side = total_offset(layout, :left) + 42 + (if has_goals { 2 * goal_overhang } else { 0 })
  top = total_offset(layout, :up) + 28 + (if has_goals { goal_drop } else { 0 })
  "{-side} {-top} {layout.grid.width * pitch + 2 * side} {layout.grid.height * pitch + 2 * top}"
}

// A pipe to the far side crosses the board in the gap beside the row that it's going to.
pub fn pipe_route(layout: Layout, index: Int) -> List<Point> {
  require 0 <= index < layout.pipes.size
  claim result.first() == center(exit_at(layout.grid, layout.pipes[index].from).cell)
  claim result.last() == center(exit_at(layout.grid, layout.pipes[index].to).cell)

  pipe = layout.pipes[index]
  (from, to) = (exit_at(layout.grid, pipe.from), exit_at(layout.grid, pipe.to))
  lane = first_lane + lane_width * index
  (out, back) = (beyond(from, lane), beyond(to, lane))
  if from.heading == to.heading { return [center(from.cell), out, back, center(to.cell)] }

  gap = back.y + (if out.y > back.y { pitch / 2 } else { -pitch / 2 })
  y = gap + 4 * index - 2 * (layout.pipes.size - 1)
  [center(from.cell), out, Point { x: out.x, y }, Point { x: back.x, y }, back, center(to.cell)]
}

// The way from a step's cell to the next cell or the drain. It stops short of the cells' digits.
pub fn hop_route(layout: Layout, step: Step) -> List<Point> {
  start = beyond(step, -digit_clearance)
  arrival = layout.arrival(step) else return [start, beyond(step, drain_offset)]
  end = beyond(Step { ..arrival, heading: opposite(arrival.heading) }, -digit_clearance)
  [start] + pipe_corners_from(layout, step) + [end]
}

fn pipe_corners_from(layout: Layout, step: Step) -> List<Point> {
  for index, pipe in layout.pipes {
    route = pipe_route(layout, index)
    corners = route[1..route.size - 1]
    if step == exit_at(layout.grid, pipe.from) { return corners }
    if step == exit_at(layout.grid, pipe.to) { return corners.reversed() }
  }

  []
}

pub fn path_through(points: [Point]) -> Text { "M" + points.map(it => "{it.x} {it.y}").join("L") }
