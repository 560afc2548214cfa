import random
import ./helpers { any_board, any_lights }
import ./levels
import ./lucky { Difficulty }

test "every level reads back from its code" {
  puzzle = levels.all[each(0..levels.all.size)].puzzle()
  expect read_puzzle(puzzle.title, puzzle_code(puzzle)) == puzzle
}

test "any design reads back from its code" (seed: u32) {
  var rng = random.new(seed)
  board = any_board(edit rng)
  design = Design { board, lit: any_lights(board, 0.5, edit rng) }
  expect read_design(design_code(design)) == design
}

test "a code that's cut short anywhere is refused" {
  code = puzzle_code(levels.all[19].puzzle())
  for size in 0..code.size { expect read_puzzle("", code[..size]) fails Unusable.garbled }
}

test "the code's spelling doesn't change, since people have links that use it" {
  expect puzzle_code(levels.all[12].puzzle()) == "222-333-111.2l1r-1l0r.4-20u-20l-22u-21r"
  expect puzzle_code(levels.all[4].puzzle()) == "000000-051901-010111-100001-010115..2-21u-25d"
}

test "a code with a loop in it is refused" {
  expect read_puzzle("", each("48-84..1-00l", "00-00.0l1l-0r1r.1-00l")) fails Unusable.has_loop
}

test "a damaged code is refused" {
  code = each(
    "",
    "..",
    "00",
    "00..",
    "00..2-00l",
    "00-0..1-00l",
    "00000000..1-00l",
    "0c..1-00l",
    "00..1-05l",
    "20..1-00l",
    "00..2-00l-00l",
    "00-00.0l0r.1-00l",
    "00-00.0l5r.1-00l",
    "0é..1-00l",
    "00-00.0l1l-0l1r.1-00l",
    "00-00-00-00-00.0l1l-0r2l-1r3l-2r4l.1-00l",
    "0000..8-03l-03l-03l-03l-03l-03l-03l-03l",
  )
  expect read_puzzle("", code) fails Unusable.garbled
}

test "no change to a code makes the reader panic" (changes: List<(u8, u8)>) {
  alphabet = "0123456789ablrud-."
  var code = puzzle_code(levels.all[12].puzzle()).into_bytes()
  for (at, letter) in changes { code[at % code.size] = alphabet[letter % alphabet.size] }
  _ = read_puzzle("", code.utf8_lossy()) catch Unusable(_) { return }
}

expect Difficulty.all.all(it => it.drops <= longest_solution)
