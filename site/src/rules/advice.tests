import ./board { all_steps }
import ./helpers { step_at }
import ./levels

test "after a false start, following the advice makes par" {
  set_time_limit(120s)
  var game = Game(levels.all[each(0..levels.all.size)].puzzle())
  steps = all_steps(game.puzzle.board.layout)
  for i in 0..each(0, 1, 9) { _ = game.drop(steps[(37 * i + 35) % steps.size]) }
  if advise(game) is :take_back(count) { game.go_back_to(game.drops.size - count) }
  while not game.is_solved() {
    :drop(step) = advise(game) else panic("the advice changed its mind")
    expect game.drop(step) is not none
  }

  expect game.drops.size == game.puzzle.par()
}

test "a good drop is kept, even if the stored solution begins differently" {
  var game = Game(levels.all[0].puzzle())
  _ = game.drop(step_at(5, 6, :left))
  expect advise(game) is :drop(_)
  _ = game.drop(step_at(0, 0, :left))
  expect advise(game) == :take_back(1)
}
