fn stage_after(dx: F64, dy: F64) -> Stage {
  var flick = Flick { pointer: 1, cell: Cell { row: 0, column: 0 }, x: 200.0, y: 300.0, began: 0.0 }
  flick.move_to(200.0 + dx, 300.0 + dy, 100.0)
  flick.stage
}

test stage_after {
  -50.0, 45.0 => :pulled(:left)
  50.0, -45.0 => :pulled(:right)
  45.0, -50.0 => :pulled(:up)
  -45.0, 50.0 => :pulled(:down)
  35.0, -35.0 => :pressed
}
