import random
import ../rules/helpers { any_board, step_at }
import ../rules/layout { Pipe }
import ../rules/sketch { layout_of, left_of, right_of }

fn two_rows() -> Layout {
  layout_of(".. ..", pipes: [Pipe { from: left_of(1), to: right_of(0) }])
}

test "a drain is marked at each end of each line, unless a pipe is there" {
  expect path_through(drains(two_rows())) == "M-6 50L50 -6L150 -6L50 206L150 206L206 150"
}

test "a carry is drawn along its pipe, whichever way it goes" {
  expect path_through(hop_route(two_rows(), step_at(1, 0, :left)))
    == "M24 150L-26 150L-26 100L226 100L226 50L176 50"
  expect path_through(hop_route(two_rows(), step_at(0, 1, :right)))
    == "M176 50L226 50L226 100L-26 100L-26 150L24 150"
}

test "a carry that drains is drawn as far as its drain" {
  expect path_through(hop_route(two_rows(), step_at(0, 0, :left))) == "M24 50L-6 50"
}

test "on any board, every drain, pipe, total and goal is inside the picture" (
  seed: u32,
  has_goals: Bool,
) {
  var rng = random.new(seed)
  layout = any_board(edit rng).layout
  [left, top, width, height] = view_box(layout, has_goals)
      .words()
      .list()
      .filter_map(it => it.to_int()) else {
    panic("a view box has four numbers")
  }

  var points = drains(layout)
  for index in 0..layout.pipes.size { points.extend(pipe_route(layout, index)) }
  for side in Direction.all {
    points.extend(lines(layout.grid, side).map(line => total_position(layout, line, has_goals)))
    if has_goals {
      points.extend(lines(layout.grid, side).map(line => goal_position(layout, line)))
    }
  }

  // A total's digits reach about this far from its middle.
  room = 25
  for at in points {
    expect left + room < at.x < left + width - room and top + room < at.y < top + height - room
  }
}
