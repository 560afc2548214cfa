import ./helpers { board_of, step_at }
import ./layout { Pipe }
import ./sketch { left_of, lights, right_of }

fn figures(sums: [Sum]) -> List<Text> {
  sums.map(sum => "{sum.before}+{sum.added}={sum.after}+{sum.carried} {sum.ending.name}")
}

test "a straight carry is one sum" {
  sums = sums_of(board_of("....."), lights("..###"), step_at(0, 3, :left))
  expect figures(sums) == ["7+2=9+0 landed"]
}

test "a carry through a pipe and a bend to a drain is three sums" {
  board = board_of(`... .\. ...`, pipes: [Pipe { from: left_of(2), to: right_of(1) }])
  sums = sums_of(board, lights(".#. ### ###"), step_at(2, 1, :left))
  expect figures(sums) == ["7+2=1+8 pipe", "7+1=4+4 bend", "4+4=0+8 drain"]
  expect sums.map(sum => "{sum.line.heading.name} {sum.line.index}") == ["left 2", "left 1", "up 1"]
}
