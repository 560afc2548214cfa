test "a lucky puzzle asks for the picture that it's named for, with the parts that were promised" {
  set_time_limit(120s)
  difficulty = Difficulty.all[each(0..3)]
  puzzle = lucky_puzzle(difficulty, each(0..40)) else panic("no puzzle was made")
  picture = Picture.all.first_where(it => it.title == puzzle.title) else panic("no such picture")
  expect puzzle.target == sketch.lights(picture.sketch)
  expect puzzle.par() == difficulty.drops
  expect puzzle.board.layout.bends.size == difficulty.bends
  expect puzzle.board.layout.pipes.size == difficulty.pipes
}
