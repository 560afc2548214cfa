// The player's own notes. The pencil is given no game, so it can't change one or be judged by it.
import ./machine/geometry { center }
import ./rules/grid { Cell }

pub helper pencil() {
  pub var is_on = false
  pub var marks = Set<Cell>()

  pub fn toggle() { @is_on = not @is_on }
  pub fn put_down() { @is_on = false }

  pub fn press(cell: Cell) {
    if @marks.has(cell) { @marks.swap_remove(cell) } else { @marks.add(cell) }
  }
}

// A loop round the cell's digit. Its dark edge makes it show on a lit cell too.
pub view Mark(cell: Cell) {
  at = center(cell)

  <g class="mark" transform="translate({at.x} {at.y})" aria-hidden="true">
    <circle class="edge" r="29"/>
    <circle r="29"/>
  </g>
}
