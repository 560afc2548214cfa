// The workshop's state, and what each of its tools does.
import storage
import ../playfield { glass_notice }
import ../ripple { ripple }
import ../rules/board { Loop }
import ../rules/carry { add_one }
import ../rules/codes { design_code }
import ../rules/design { Design, full_grid }
import ../rules/grid { Cell, Direction, max_side }
import ../rules/history { History, Saved, read_saved, restored, saved_text }
import ../rules/layout { RowEnd, Step, max_pipes }
import ../rules/puzzle { can_drop_on }
import ../rules/slide { slid }
import ../rules/sums { Sum, sums_of }

const motor_pause = 160ms
const corner_drop = Step { cell: Cell { row: max_side - 1, column: max_side - 1 }, heading: :left }

pub table Tool | label: Str | guide: Str {
  drop         | "Drop"     | "Drop ones for the fun of it. The motor repeats your last drop."
  paint        | "Paint"    | "Switch cells on and off, with no carrying."
  rising       | "Bend /"   | "Press a cell to add this bend, or to take it away."
  falling      | "Bend \\"  | "Press a cell to add this bend, or to take it away."
  pipe         | "Pipe"     | "Press the ends of two rows to join them, or a piped end to free it."
  glass        | "Glass"    | "Press a cell to cover it, or to uncover it."
}

pub helper workbench() {
  live saved = storage.slot(
    "carry-the-one.workshop",
    Saved {},
    from_text: read_saved,
    to_text: saved_text,
    on.outside_change: take_saved(),
  )

  pub var design = restored(@saved.value.board)
  pub var history = @saved.value.history.checked()
  pub var tool = Tool.drop
  pub var notice = ""
  pub live is_motor_on = run_motor.running
  pub var last_sums = List<Sum>()
  var last_drop = corner_drop

  // The first end of a pipe that's being laid.
  pub var loose_end: RowEnd? = none

  // The loop that the last change would have closed.
  pub var refused: Loop? = none

  live rolling = ripple(full_grid)
  pub live carry = @rolling.shown

  task save {
    restart on @design, @history

    if @design != restored(@saved.value.board) or @history != saved_history() {
      @saved.set(Saved { board: design_code(@design), history: @history })
    }
  }

  // Another tab has changed the board or its steps.
  fn take_saved() {
    theirs = restored(@saved.value.board)

    // Lights make no difference to a half-laid pipe, and nothing else is at work while there's one.
    if @loose_end is none or theirs.board != @design.board { stop_work() }
    @design = theirs
    @history = saved_history()
  }

  fn saved_history() -> History { @saved.value.history.checked(trusted: @history) }

  pub fn choose(chosen: Tool) {
    settle()
    @tool = chosen
  }

  pub fn load(preset: Design) {
    settle()
    if preset != @design { @history.record(replace(edit @design, preset)) }
    @last_drop = corner_drop
  }

  pub fn slide(direction: Direction) {
    settle()
    moved = slid(@design, direction) catch Loop(found) { return refuse(found) }
    if moved != @design { @history.record(replace(edit @design, moved)) }
  }

  pub fn step_back() {
    settle()
    @history.undo(edit @design)
  }

  pub fn step_forward() {
    settle()
    @history.redo(edit @design)
  }

  pub fn toggle_motor() {
    was_on = @is_motor_on
    choose(:drop)
    if was_on { return }

    // The motor makes its first drop at once, unless there's glass in the way.
    before = @design
    run_motor()
    if @design != before { @history.record(before) }
  }

  // Every change begins with this. A tab that was asleep hasn't heard what the others have saved.
  fn settle() {
    @saved.read_again()
    stop_work()
  }

  // Stops the machine, and forgets anything that was half done.
  pub fn stop_work() {
    @rolling.cut_short()
    run_motor.stop()
    @loose_end = none
    @refused = none
    @notice = ""
    @last_sums = []
  }

  pub fn press(step: Step) {
    // This settles too, but keeps a pipe's first end, unless another tab's change has ended that.
    @saved.read_again()
    first_end = @loose_end
    stop_work()
    before = @design
    use_tool(step, first_end) catch Loop(found) { refuse(found) }
    if @design != before { @history.record(before) }
  }

  fn refuse(found: Loop) {
    @refused = found
    @notice = "That would let a carry circle forever, so the board stays as it was."
  }

  fn use_tool(step: Step, first_end: RowEnd?) {
    match @tool {
      :drop => drop(step)
      :paint => @design.toggle_light(step.cell)
      :rising => @design.toggle_bend(step.cell, :rising)
      :falling => @design.toggle_bend(step.cell, :falling)
      :pipe => lay_pipe(step.cell, first_end)
      :glass => @design.toggle_glass(step.cell)
    }
  }

  // Returns false if the drop is refused.
  fn drop(step: Step) -> ignorable Bool {
    if not can_drop_on(@design.board, step.cell) {
      @notice = glass_notice
      return false
    }

    made = add_one(@design.board, @design.lit, step)
    @last_drop = step
    @last_sums = sums_of(@design.board, @design.lit, step)
    @rolling.play(@design.lit, made)
    @design.lit = made.after
    true
  }

  action run_motor() {
    restart if running

    while drop(@last_drop) {
      await sleep(motor_pause)

      // A long ripple is the best part, so the next drop waits for it.
      while @rolling.is_carrying { await sleep(motor_pause) }

      // If another tab has saved meanwhile, this stops the motor.
      @saved.read_again()
      if not @is_motor_on { return }
    }
  }

  fn lay_pipe(cell: Cell, first_end: RowEnd?) {
    end = RowEnd { row: cell.row, is_left: cell.column == 0 }
    if 0 < cell.column < max_side - 1 {
      @notice = "A pipe starts and ends at the left or right edge."
    } else if @design.board.layout.other_end(end) is not none {
      @design.remove_pipe(end)
    } else if @design.board.layout.pipes.size >= max_pipes {
      @notice = "There's only room for {max_pipes} pipes."
    } else if first_end is some(from) {
      if not @design.add_pipe(from, end) { @notice = "A pipe has to lead to another row." }
    } else {
      @loose_end = end
      @notice = "Now press the end of another row."
    }
  }
}
