import random
import ./helpers { any_layout, board_of, step_at }
import ./layout { Pipe }
import ./sketch { layout_of, left_of, right_of }

test "a straight track runs to the edge" {
  expect board_of("...").track(step_at(0, 1, :left)) == [step_at(0, 1, :left), step_at(0, 0, :left)]
}

test "a bend turns a carry as a mirror would" {
  rising = board_of("... ./. ...")
  expect rising.track(step_at(1, 0, :right)).last() == step_at(0, 1, :up)
  expect rising.track(step_at(0, 1, :down)).last() == step_at(1, 0, :left)
  expect rising.track(step_at(1, 2, :left)).last() == step_at(2, 1, :down)
  expect rising.track(step_at(2, 1, :up)).last() == step_at(1, 2, :right)
  falling = board_of(`... .\. ...`)
  expect falling.track(step_at(1, 0, :right)).last() == step_at(2, 1, :down)
  expect falling.track(step_at(2, 1, :up)).last() == step_at(1, 0, :left)
  expect falling.track(step_at(1, 2, :left)).last() == step_at(0, 1, :up)
  expect falling.track(step_at(0, 1, :down)).last() == step_at(1, 2, :right)
}

test "a carry that starts on a bend leaves in the chosen direction" {
  expect board_of("... ./. ...").track(step_at(1, 1, :left)).last() == step_at(1, 0, :left)
}

test "overflow enters another row, by either end of a pipe" {
  board = board_of(".. ..", pipes: [Pipe { from: left_of(1), to: right_of(0) }])
  expect board.track(step_at(1, 0, :left))[1..] == [step_at(0, 1, :left), step_at(0, 0, :left)]
  expect board.track(step_at(0, 1, :right))[1..] == [step_at(1, 0, :right), step_at(1, 1, :right)]
  expect board.track(step_at(1, 0, :down)).size == 1
}

test "a ring of bends is refused, and the loop is reported" {
  _ = Board(layout_of(`/.\ \./`)) catch found {
    expect Set.of(found.steps.map(step => step.cell)).size == 6 and found.steps.size == 6
    return
  }

  expect false
}

test "a ring of pipes is refused, and so is a ring of a pipe and bends" {
  left = Pipe { from: left_of(0), to: left_of(1) }
  right = Pipe { from: right_of(0), to: right_of(1) }
  expect Board(layout_of(".. ..", pipes: [left, right])) fails Loop { .. }
  expect Board(layout_of(`.\ ./`, pipes: [left])) fails Loop { .. }
}

test "a ring with a gap in it is allowed" {
  expect board_of(`/.\ \..`).track(step_at(1, 2, :up)).size == 7
}

// This looks for a step that comes round again, and knows nothing of `longest_track`.
fn has_loop(layout: Layout) -> Bool {
  for start in all_steps(layout) {
    var seen = Set<Step>(), next: Step? = start
    while next is some(step) {
      if not seen.add(step) { return true }
      next = layout.next(step)
    }
  }

  false
}

test "a layout is refused only if some track comes back on itself" (seed: u32) {
  var rng = random.new(seed)
  layout = any_layout(edit rng)
  if has_loop(layout) {
    expect Board(layout) fails Loop { .. }
  } else {
    expect Board(layout) succeeds
  }
}

test "a track that has more steps than the board has cells isn't taken for a loop" {
  board = board_of(`/\/\/.\ \...\// /.///\\ \/.\\.. /./\.// \\.\.\\ .\/\/\/`)
  expect board.track(step_at(3, 6, :left)).size == 75
}
