import ./helpers { any_board, any_lights, board_of }
import ./layout { Pipe }
import ./sketch { left_of, lights, right_of }

test "a scrambled puzzle's target is the picture that it was made from" {
  board = board_of(`/\.. \..o ....`, pipes: [Pipe { from: left_of(2), to: right_of(1) }])
  picture = lights("..## ...# .##.")
  var rng = random.new(each(0..50))
  made = scramble("Test", board, picture, 3, edit rng) else panic("no puzzle was made")
  expect made.target == picture and made.par() == 3
}

test "on any board, a scrambled puzzle's target is the picture that it was made from" (seed: u32) {
  var rng = random.new(seed)
  board = any_board(edit rng)
  picture = any_lights(board, rng.float(), edit rng)
  made = scramble("Test", board, picture, 7, edit rng) else return
  expect made.target == picture and made.par() == 7
}
