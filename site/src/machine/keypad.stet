// An invisible button over each cell. If `can_hold`, a finger that's held on a cell presses
// nothing, and only reads that cell's sum.
import ../rules/grid { Cell, Direction, Lights }
import ../rules/layout { Layout }
import ./aim { aiming }
import ./flick { Flick }
import ./geometry { pitch }

// A click that comes within this many milliseconds of a pointer's release is part of that press.
const longest_click_delay = 500.0

type Release { cell: Cell, time_stamp: F64 }

pub view Keypad(
  layout: Layout,
  lit: Lights,
  target: read Lights?,
  marks: Set<Cell>,
  aim: aiming,
  can_hold: Bool,
  on.press: Cell,
) {
  // Tab stops only at this cell, and the arrow keys move it.
  var cursor = Cell { row: 0, column: 0 }
  var held: Flick? = none

  // The pointer's latest release, until its click has come.
  var released: Release? = none

  task end_reading_at_next_press {
    run while aim.held is not none

    // The hold may end with a click of its own, so this waits for a new press to begin. Scrolling
    // begins as a press does, but makes no click.
    await Window.wait_for(["pointerdown", "keydown"])
    await Window.wait_for(["click", "keyup"])
    aim.forget_hold()
  }

  task end_reading_when_board_changes {
    restart on layout, lit

    aim.forget_hold()
  }

  fn hold(cell: Cell, event: PointerEvent) {
    // On a Mac, a click with Ctrl opens a menu.
    if event.button != 0 or event.ctrl { return }
    @held = Flick {
      pointer: event.id,
      cell,
      x: event.client_x,
      y: event.client_y,
      began: event.time_stamp,
    }

    aim.point_at(cell)
    aim.forget_hold()
  }

  fn pull(event: PointerEvent) {
    var flick = @held else return
    if flick.pointer != event.id { return }
    flick.move_to(event.client_x, event.client_y, event.width)
    if flick.stage is :pulled(direction) { aim.turn(direction) }
    aim.point_at(if flick.stage == :called_off { none } else { flick.cell })
    @held = flick
  }

  fn let_go(cell: Cell, event: PointerEvent) {
    @released = Release { cell, time_stamp: event.time_stamp }
    flick = @held else return
    if flick.pointer != event.id { return }
    @held = none
    if can_hold and event.touch and flick.is_hold(event.time_stamp) {
      aim.hold(flick.cell)
    } else if flick.stage != :called_off {
      on.press(flick.cell)
    }
  }

  // A screen reader's click has a count of 0, and may come with a pointer or without one.
  fn hear_click(cell: Cell, event: PointerEvent) {
    had_pointer = @released.take() is some(release)
      and release.cell == cell
      and event.time_stamp - release.time_stamp <= longest_click_delay
    if event.click_count == 0 and not had_pointer { on.press(cell) }
  }

  // Some browsers open a menu for a long touch, which would cancel it or cover the board.
  fn hear_menu(event: PointerEvent) {
    if can_hold and event.touch { event.prevent_default() }
  }

  fn call_off() {
    @held = none
    aim.point_at(none)
  }

  fn hear_key(cell: Cell, event: KeyEvent) {
    if event.alt or event.ctrl or event.meta { return }
    if event.key is "Enter" | " " {
      event.prevent_default()
      if not event.repeat { on.press(cell) }
    } else if event.key == "Escape" {
      call_off()
    } else if direction_of(event.key) is some(direction) {
      event.prevent_default()
      next = layout.grid.neighbor(cell, direction) else return
      Window.focus("cell-{next.row}-{next.column}")
      aim.point_at(next)
    }
  }

  for cell in layout.grid.cells() key (cell.row, cell.column) {
    <rect
      id="cell-{cell.row}-{cell.column}"
      class="key"
      x={cell.column * pitch}
      y={cell.row * pitch}
      width={pitch}
      height={pitch}
      rx="20"
      role="button"
      aria-label={describe(layout, lit, target, marks, cell)}
      tabindex={if cell == @cursor { 0 } else { -1 }}
      on.focus={@cursor = cell}
      on.keydown={hear_key(cell, event)}
      on.keyup.tab={aim.point_at(cell)}
      on.blur={aim.leave(cell)}
      on.pointerenter={aim.point_at(cell)}
      on.pointerleave={aim.leave(cell)}
      on.pointerdown={hold(cell, event)}
      on.pointermove={pull(event)}
      on.pointerup={let_go(cell, event)}
      on.pointercancel={call_off()}
      on.click={hear_click(cell, event)}
      on.contextmenu={hear_menu(event)}
    />
  }
}

fn direction_of(key: Str) -> Direction? {
  Direction.from_name((try key.strip_prefix("Arrow")).lower_ascii())
}

pub fn name_of(cell: Cell) -> Text { "row {cell.row + 1}, column {cell.column + 1}" }

fn describe(
  layout: Layout,
  lit: Lights,
  target: read Lights?,
  marks: Set<Cell>,
  cell: Cell,
) -> Text {
  var words = "{name_of(cell)}: {if lit.has(cell) { "lit" } else { "dark" }}"
  if target is some(picture) and picture.has(cell) { words += ", in the picture" }
  if layout.bends.get(cell) is some(bend) { words += ", {bend.name} bend" }
  if layout.glass.has(cell) { words += ", under glass" }
  if marks.has(cell) { words += ", marked" }
  words
}
