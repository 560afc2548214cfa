// Where the next drop would fall, and which way it would carry.
import ../rules/board { Board }
import ../rules/carry { Carry, add_one }
import ../rules/grid { Cell, Direction, Lights }
import ../rules/layout { Step }
import ../rules/puzzle { can_drop_on }
import ../rules/sums { Sum, sums_of }

// No drop is aimed unless `is_ready`, which says that a press would drop and no ripple is showing.
pub helper aiming(board: Board, lit: Lights, is_ready: Bool) {
  pub var heading = Direction.left

  // The cell that the pointer or the keyboard is on.
  var pointed: Cell? = none

  // The cell that a finger has held, to read its sum.
  var held: Cell? = none

  // The drop that a press would make now, and what would come of it.
  pub live drop: Step? = if (@pointed else @held) is some(cell)
      and is_ready
      and can_drop_on(board, cell) {
    Step { cell, heading: @heading }
  } else {
    none
  }

  pub live carry: Carry? = @drop.map(step => add_one(board, lit, step))
  pub live sums: List<Sum>? = @drop.map(step => sums_of(board, lit, step))

  task forget_hold_at_next_press {
    run while @held is not none

    // The hold may end with a click of its own, so this waits for a new press to begin. Scrolling
    // begins as a press does, but makes no click.
    await Window.wait_for(["pointerdown", "keydown"])
    await Window.wait_for(["click", "keyup"])
    forget_hold()
  }

  task forget_hold_when_board_changes {
    restart on board, lit

    forget_hold()
  }

  pub fn turn(direction: Direction) { @heading = direction }
  pub fn point_at(cell: Cell?) { @pointed = cell }

  pub fn leave(cell: Cell) {
    if @pointed == cell { @pointed = none }
  }

  pub fn hold(cell: Cell) { @held = cell }
  pub fn forget_hold() { @held = none }
}
