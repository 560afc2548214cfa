// Follows a mouse's, a stylus's or a finger's press, from going down to letting go.
import ../rules/grid { Cell }
import ./aim { aiming }
import ./press { Press }

// If `can_hold`, a finger that's held on a cell only reads its sum, and `on.press` doesn't hear it.
pub helper pointer_presses(aim: aiming, can_hold: Bool, on.press: Cell) {
  // The press that's down now.
  var current: Press? = none

  pub fn go_down(cell: Cell, event: PointerEvent) {
    // On a Mac, a click with Ctrl opens a menu.
    if event.button != 0 or event.ctrl { return }
    @current = Press {
      pointer: event.id,
      cell,
      x: event.client_x,
      y: event.client_y,
      began: event.time_stamp,
    }

    aim.point_at(cell)
    aim.forget_hold()
  }

  pub fn pull(event: PointerEvent) {
    var press = @current else return
    if press.pointer != event.id { return }
    press.move_to(event.client_x, event.client_y, event.width)
    if press.stage is :flicked(direction) { aim.turn(direction) }
    aim.point_at(if press.stage == :called_off { none } else { press.cell })
    @current = press
  }

  pub fn let_go(event: PointerEvent) {
    press = @current else return
    if press.pointer != event.id { return }
    @current = none
    if can_hold and event.touch and press.is_hold(event.time_stamp) {
      aim.hold(press.cell)
    } else if press.stage != :called_off {
      on.press(press.cell)
    }
  }

  pub fn call_off() {
    @current = none
    aim.point_at(none)
  }

  // Some browsers open a menu for a long touch, which would cancel it or cover the board.
  pub fn hear_menu(event: PointerEvent) {
    if can_hold and event.touch { event.prevent_default() }
  }
}
