import ./helpers { board_of, step_at }
import ./puzzle { stars_for }
import ./sketch { lights }

fn count_to_two() -> Game {
  units = step_at(0, 2, :left)
  Game(Puzzle.drawn_by("Two", board_of(".o."), lights("..#"), [units]) else panic("no puzzle"))
}

test "a game is solved when the board is the picture, and then takes no more drops" {
  var game = count_to_two()
  expect (game.missing(), game.strays(), game.is_solved()) == (1, 1, false)
  expect game.drop(step_at(0, 2, :left)) is not none
  expect (game.missing(), game.strays(), game.is_solved()) == (0, 0, true)
  expect game.drop(step_at(0, 2, :left)) is none
}

test "a picture with a stray light in it isn't solved" {
  var game = count_to_two()
  _ = game.drop(step_at(0, 0, :left))
  _ = game.drop(step_at(0, 2, :left))
  expect (game.missing(), game.strays(), game.is_solved()) == (0, 1, false)
}

test "drops on glass, and drops that change nothing, make no puzzle" {
  drop = step_at(0, 0, :left)
  expect Puzzle.drawn_by("", board_of("o"), Lights(), [drop]) is none
  expect Puzzle.drawn_by("", board_of("."), Lights(), [drop, drop]) is none
}

expect [3, 4, 5, 6, 7].map(drops => stars_for(drops, 4)) == [3, 3, 2, 2, 1]

test "going back restores the lights and the tape, even from a finished picture" {
  var game = count_to_two()
  for column in [0, 0, 2] { _ = game.drop(step_at(0, column, :left)) }
  expect game.is_solved() and game.last_sums().map(sum => (sum.before, sum.after)) == [(1, 2)]
  game.go_back_to(1)
  expect game.lit == lights("#.#") and game.drops == [step_at(0, 0, :left)]
  expect game.last_sums().map(sum => (sum.before, sum.after)) == [(1, 5)]
}

// Anyone can write such a puzzle in a link, which is why the claim says "at most par".
test "a solution that passes through its own picture wins early" {
  drops = List.filled(3, step_at(0, 0, :left))
  puzzle = Puzzle.drawn_by("", board_of("."), Lights(), drops) else panic("no puzzle")
  expect play_solution(puzzle).drops.size == 1
}
