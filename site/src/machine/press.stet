// A pointer's press on a cell. It's a tap, unless it's pulled into a flick or rests as a hold.
import ../rules/grid { Cell, Direction }

// How far a press has to move to be a flick, as a share of a cell's width.
const flick_distance = 0.4

// A finger that rests for this many milliseconds is holding the cell, and not tapping it.
const shortest_hold = 500.0

pub data Press { pointer: Int, cell: Cell, x: F64, y: F64, began: F64, stage: Stage = :resting }

// Pulling away and then back to the start calls the drop off.
pub type Stage = resting | flicked(Direction) | called_off

pub fn Press.move_to(edit self, x: F64, y: F64, cell_width: F64) {
  (dx, dy) = (x - @x, y - @y)
  if max(dx.abs(), dy.abs()) > flick_distance * cell_width {
    @stage = :flicked(nearest_direction(dx, dy))
  } else if @stage != :resting {
    @stage = :called_off
  }
}

pub fn Press.is_hold(self, now: F64) -> Bool {
  @stage == :resting and now - @began >= shortest_hold
}

fn nearest_direction(dx: F64, dy: F64) -> Direction {
  if dx.abs() > dy.abs() {
    return if dx < 0.0 { :left } else { :right }
  }

  if dy < 0.0 { :up } else { :down }
}
