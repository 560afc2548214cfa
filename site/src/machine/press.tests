fn stage_after(dx: F64, dy: F64) -> Stage {
  var press = Press { pointer: 1, cell: Cell { row: 0, column: 0 }, x: 200.0, y: 300.0, began: 0.0 }
  press.move_to(200.0 + dx, 300.0 + dy, 100.0)
  press.stage
}

test stage_after {
  -50.0, 45.0 => :flicked(:left)
  50.0, -45.0 => :flicked(:right)
  45.0, -50.0 => :flicked(:up)
  -45.0, 50.0 => :flicked(:down)
  35.0, -35.0 => :resting
}
