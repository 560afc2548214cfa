// An invisible button over each cell, which a pointer, a screen reader or the keyboard can press.
import ../rules/grid { Cell, Lights }
import ../rules/layout { Layout }
import ./aim { aiming }
import ./geometry { pitch }
import ./keyboard { keyboard_cursor }
import ./labels { describe }
import ./pointer { pointer_presses }
import ./reader { reader_clicks }

pub view Keypad(
  layout: Layout,
  lit: Lights,
  target: read Lights?,
  marks: Set<Cell>,
  aim: aiming,
  can_hold: Bool,
  on.press: Cell,
) {
  live pointer = pointer_presses(aim, can_hold, on.press: on.press(value))
  live reader = reader_clicks(on.press: on.press(value))
  live keyboard =
    keyboard_cursor(layout.grid, aim, on.press: on.press(value), on.escape: @pointer.call_off())

  fn let_go(cell: Cell, event: PointerEvent) {
    @reader.hear_release(cell, event)
    @pointer.let_go(event)
  }

  for cell in layout.grid.cells() key (cell.row, cell.column) {
    <rect
      id="cell-{cell.row}-{cell.column}"
      class="key"
      x={cell.column * pitch}
      y={cell.row * pitch}
      width={pitch}
      height={pitch}
      rx="20"
      role="button"
      aria-label={describe(layout, lit, target, marks, cell)}
      tabindex={if cell == @keyboard.tab_stop { 0 } else { -1 }}
      on.focus={@keyboard.hear_focus(cell)}
      on.keydown={@keyboard.hear_key(cell, event)}
      on.keyup.tab={aim.point_at(cell)}
      on.blur={aim.leave(cell)}
      on.pointerenter={aim.point_at(cell)}
      on.pointerleave={aim.leave(cell)}
      on.pointerdown={@pointer.go_down(cell, event)}
      on.pointermove={@pointer.pull(event)}
      on.pointerup={let_go(cell, event)}
      on.pointercancel={@pointer.call_off()}
      on.click={@reader.hear_click(cell, event)}
      on.contextmenu={@pointer.hear_menu(event)}
    />
  }
}
