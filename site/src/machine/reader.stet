// A screen reader presses a cell with a click whose count is 0. That may come alone, or just after
// a pointer's release that has already pressed the cell.
import ../rules/grid { Cell }

// A click that comes within this many milliseconds of a pointer's release is part of that press.
const longest_click_delay = 500.0

type Release { cell: Cell, time_stamp: F64 }

pub helper reader_clicks(on.press: Cell) {
  // The pointer's latest release, until its click has come.
  var released: Release? = none

  pub fn hear_release(cell: Cell, event: PointerEvent) {
    @released = Release { cell, time_stamp: event.time_stamp }
  }

  pub fn hear_click(cell: Cell, event: PointerEvent) {
    had_pointer = @released.take() is some(release)
      and release.cell == cell
      and event.time_stamp - release.time_stamp <= longest_click_delay
    if event.click_count == 0 and not had_pointer { on.press(cell) }
  }
}
