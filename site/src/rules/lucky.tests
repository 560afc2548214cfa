import codec
import sha256
import ./codes { puzzle_code }

test "a lucky puzzle asks for the picture that it's named for, with the parts that were promised" {
  set_time_limit(120s)
  difficulty = Difficulty.all[each(0..3)]
  puzzle = lucky_puzzle(difficulty, each(0..40)) else panic("no puzzle was made")
  picture = Picture.all.first_where(it => it.title == puzzle.title) else panic("no such picture")
  expect puzzle.target == sketch.lights(picture.sketch)
  expect puzzle.par() == difficulty.drops
  expect puzzle.board.layout.bends.size == difficulty.bends
  expect puzzle.board.layout.pipes.size == difficulty.pipes
  expect puzzle.board.layout.glass.size == difficulty.panes
}

fn spelled(difficulty: Difficulty, number: Int) -> Text {
  puzzle = lucky_puzzle(difficulty, number) else panic("no puzzle was made")
  "{puzzle.title} {puzzle_code(puzzle)}"
}

// If one of the next two fails, links that people have sent now open other puzzles. A new picture
// would do that, and so could a change to the scrambler, the solver or Stet's random numbers.
test "a lucky number keeps its puzzle" {
  expect spelled(:gentle, 1) == "Hourglass 11111-10001-01100-41900-00110-11111..3-21d-10r-14l"
  expect spelled(:tricky, 1)
    == "Music 1101191-0010110-1100001-1050001-0110119-1140010.0r1r.5-21r-20d-54l-14r-00r"
  expect spelled(:fiendish, 99_999)
    == "House 1110102-5151113-0181019-1381211-1101052-1111110.2r0r-1r0l-3l4r"
      + ".7-33u-25l-50u-26l-24u-02l-11l"
}

test "the first hundred lucky numbers of each difficulty keep their puzzles" {
  set_time_limit(120s)
  (difficulty, expected) = each(
    (Difficulty.gentle, "8057567e71f451eb"),
    (Difficulty.tricky, "aeff012c3fbe7e66"),
    (Difficulty.fiendish, "035b4f0dca0cd51c"),
  )
  expect fingerprint(difficulty) == expected
}

fn fingerprint(difficulty: Difficulty) -> Text {
  puzzles = List.filled_by(100, i => spelled(difficulty, i + 1))
  codec.hex(sha256.sha256(puzzles.join("\n"))[..8])
}

test "any number that an address can hold makes a puzzle" {
  expect lucky_puzzle(:tricky, each(Int.min_value(), -1, Int.max_value())) is not none
}
