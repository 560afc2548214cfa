import random { Rng }
import ./board { all_steps }
import ./helpers { any_board, any_lights, step_at }
import ./levels
import ./lucky { lucky_puzzle }
import ./puzzle { Puzzle }

fn first_advice(game: Game) -> Advice {
  var adviser = Adviser(game.puzzle)
  adviser.advise(game)
}

test "after a false start, following the advice makes par" {
  set_time_limit(120s)
  var game = Game(levels.all[each(0..levels.all.size)].puzzle())
  steps = all_steps(game.puzzle.board.layout)
  for i in 0..each(0, 1, 9) { _ = game.drop(steps[(37 * i + 35) % steps.size]) }
  if first_advice(game) is :take_back(count) { game.go_back_to(game.drops.size - count) }
  while not game.is_solved() {
    :drop(step) = first_advice(game) else panic("the advice changed its mind")
    expect game.drop(step) is not none
  }

  expect game.drops.size == game.puzzle.par()
}

test "a good drop is kept, even if the stored solution begins differently" {
  var game = Game(levels.all[0].puzzle())
  _ = game.drop(step_at(5, 6, :left))
  expect first_advice(game) is :drop(_)
  _ = game.drop(step_at(0, 0, :left))
  expect first_advice(game) == :take_back(1)
}

// Asks a solver that has far more effort to spend than a hint does.
fn is_par_in_reach(game: Game) -> Bool {
  var patient = Solver(game.puzzle.board, game.puzzle.target, 1_000_000)
  match patient.shortest(game.lit, game.puzzle.par() - game.drops.size) {
    :found(_) => true
    :impossible => false
    :gave_up => panic("even the patient solver gave up")
  }
}

test "on every level, each first drop is kept if par is still in reach, and else taken back" {
  set_time_limit(120s)
  puzzle = levels.all[each(0..levels.all.size)].puzzle()
  var good_drops = 0
  for step in all_steps(puzzle.board.layout) {
    var game = Game(puzzle)
    if game.drop(step) is none { continue }
    if is_par_in_reach(game) {
      good_drops += 1
      :drop(next) = first_advice(game) else panic("a good drop wasn't kept")
      expect game.drop(next) is not none and is_par_in_reach(game)
    } else {
      expect first_advice(game) == :take_back(1)
    }
  }

  // So at least one of them was off the stored solution.
  expect good_drops >= 2
}

test "a good drop is kept even if it takes over 3,000 positions to see that" {
  var game = Game(lucky_puzzle(:fiendish, 9) else panic("no puzzle was made"))
  _ = game.drop(step_at(0, 4, :right))
  var hasty = Solver(game.puzzle.board, game.puzzle.target, 3000)
  expect hasty.shortest(game.lit, 6) is :gave_up
  expect first_advice(game) is :drop(_)
}

test "a search that gives up doesn't say that par is out of reach" {
  set_time_limit(120s)
  var game = Game(lucky_puzzle(:fiendish, 9) else panic("no puzzle was made"))
  _ = game.drop(step_at(0, 3, :left))
  expect is_par_in_reach(game)
  expect first_advice(game) == :unsure(1)
}

test "once par's drops are all spent, it's out of reach" {
  var game = Game(levels.all[0].puzzle())
  for step in game.puzzle.solution[..2] + [step_at(0, 0, :left)] { _ = game.drop(step) }
  expect first_advice(game) == :take_back(1)
}

fn any_puzzle(edit rng: Rng) -> Puzzle {
  loop {
    board = any_board(edit rng)
    steps = all_steps(board.layout)
    solution = List.filled_by(rng.between(2, 6), _ => steps[rng.below(steps.size)])
    return Puzzle.drawn_by("Any", board, any_lights(board, 0.5, edit rng), solution) else continue
  }
}

// Makes a drop or takes some back. Out of their order, the solution's drops are often still good.
fn wander(edit game: Game, edit rng: Rng) {
  if rng.chance(0.2) { return game.go_back_to(rng.between(0, game.drops.size)) }
  steps = if rng.chance(0.6) { game.puzzle.solution } else { all_steps(game.puzzle.board.layout) }
  _ = game.drop(steps[rng.below(steps.size)])
}

// With so little effort, searches give up as often on these small puzzles as on the hardest.
test "hints spare every drop that they've accepted, and lead to par, however soon they give up" {
  set_time_limit(120s)
  var rng = random.new(each(0..200))
  var game = Game(any_puzzle(edit rng)), accepted = List<List<Step>>()
  var adviser = Adviser(game.puzzle)
  effort = rng.below(40)
  for _ in 0..30 {
    wander(edit game, edit rng)
    if game.is_solved() { continue }
    match adviser.advise(game, effort: effort) {
      :drop(step) => accepted.extend([game.drops, game.drops + [step]])
      :take_back(count) | :unsure(count) => {
        taken_back = List.filled_by(count, i => game.drops[..game.drops.size - i])
        expect count > 0 and not taken_back.any(drops => accepted.has(drops))
        accepted.push(game.drops[..game.drops.size - count])
      }
    }

    if rng.chance(0.7) { continue }
    var obedient = copy game
    if adviser.advise(obedient, effort: effort) is :take_back(count) | :unsure(count) {
      obedient.go_back_to(obedient.drops.size - count)
    }

    while not obedient.is_solved() {
      :drop(step) =
        adviser.advise(obedient, effort: effort) else panic("the advice changed its mind")
      expect obedient.drop(step) is not none and obedient.drops.size <= game.puzzle.par()
    }
  }
}
