// The keyboard's place on the board, and the keys that work there.
import ../rules/grid { Cell, Direction, Grid }
import ./aim { aiming }

pub helper keyboard_cursor(grid: Grid, aim: aiming, on.press: Cell, on.escape) {
  // Tab stops only at this cell, and the arrow keys move it.
  pub var tab_stop = Cell { row: 0, column: 0 }

  pub fn hear_focus(cell: Cell) { @tab_stop = cell }

  pub fn hear_key(cell: Cell, event: KeyEvent) {
    if event.alt or event.ctrl or event.meta { return }
    if event.key is "Enter" | " " {
      event.prevent_default()
      if not event.repeat { on.press(cell) }
    } else if event.key == "Escape" {
      on.escape()
    } else if direction_of(event.key) is some(direction) {
      event.prevent_default()
      next = grid.neighbor(cell, direction) else return
      Window.focus("cell-{next.row}-{next.column}")
      aim.point_at(next)
    }
  }
}

fn direction_of(key: Str) -> Direction? {
  Direction.from_name((try key.strip_prefix("Arrow")).lower_ascii())
}
