// The workshop's state, and what each of its tools does.
import storage
import ../playfield { glass_notice }
import ../ripple { ripple }
import ../rules/board { Loop }
import ../rules/carry { add_one }
import ../rules/codes { design_code }
import ../rules/design { Design, full_grid }
import ../rules/grid { Cell, Direction, max_side }
import ../rules/history { History, Saved, read_saved, restored, saved_text }
import ../rules/layout { RowEnd, Step, max_pipes }
import ../rules/puzzle { can_drop_on }
import ../rules/slide { slid }
import ../rules/sums { Sum, sums_of }

const motor_pause = 160ms
const corner_drop = Step { cell: Cell { row: max_side - 1, column: max_side - 1 }, heading: :left }

pub table Tool | label: Str | guide: Str {
  drop         | "Drop"     | "Drop ones for the fun of it. The motor repeats your last drop."
  paint        | "Paint"    | "Switch cells on and off, with no carrying."
  rising       | "Bend /"   | "Press a cell to add this bend, or to take it away."
  falling      | "Bend \\"  | "Press a cell to add this bend, or to take it away."
  pipe         | "Pipe"     | "Press the ends of two rows to join them, or a piped end to free it."
  glass        | "Glass"    | "Press a cell to cover it, or to uncover it."
}

// All that someone can ask of the bench.
pub type Request =
  | choose(Tool)
  | press(Step)
  | load(Design)
  | slide(Direction)
  | start_motor
  | undo
  | redo

pub helper workbench() {
  live saved = storage.slot(
    "carry-the-one.workshop",
    Saved {},
    from_text: read_saved,
    to_text: saved_text,
    on.outside_change: take_saved(),
  )

  pub var design = restored(@saved.value.board)
  pub var history = @saved.value.history.checked()
  pub var tool = Tool.drop
  pub live is_motor_on = run_motor.running
  pub var last_sums = List<Sum>()
  var last_drop = corner_drop

  // The first end of a pipe that's being laid.
  pub var loose_end: RowEnd? = none

  // The loop that the last change would have closed.
  pub var refused: Loop? = none

  // Why the last change wasn't made.
  var complaint = ""

  pub live notice: Text = if @loose_end is none {
    @complaint
  } else {
    "Now press the end of another row."
  }

  live rolling = ripple(full_grid)
  pub live carry = @rolling.shown

  task save {
    restart on @design, @history

    if @design != restored(@saved.value.board) or @history != saved_history() {
      @saved.set(Saved { board: design_code(@design), history: @history })
    }
  }

  // Another tab has changed the board or its steps.
  fn take_saved() {
    theirs = restored(@saved.value.board)
    stop_work()

    // Lights make no difference to a half-laid pipe.
    if theirs.board != @design.board { @loose_end = none }
    @design = theirs
    @history = saved_history()
  }

  fn saved_history() -> History { @saved.value.history.checked(trusted: @history) }

  // Every request begins and ends here, so a tool has only to change the design or to complain.
  pub fn ask(request: Request) {
    // A tab that was asleep hasn't heard what the others have saved.
    @saved.read_again()
    stop_work()

    // Only a press can finish a half-laid pipe.
    if request is not :press(_) { @loose_end = none }

    before = @design
    carry_out(request) catch Loop(found) {
      @refused = found
      @complaint = "That would let a carry circle forever, so the board stays as it was."
    }

    if request is not :undo | :redo and @design != before { @history.record(before) }
  }

  // Choosing a tool stops the motor, as any request does.
  pub fn toggle_motor() {
    ask(if @is_motor_on { :choose(:drop) } else { :start_motor })
  }

  pub fn leave() {
    stop_work()
    @loose_end = none
  }

  // Stops the machine, and clears away all that was shown about the last change.
  fn stop_work() {
    @rolling.cut_short()
    run_motor.stop()
    @refused = none
    @complaint = ""
    @last_sums = []
  }

  fn carry_out(request: Request) {
    match request {
      :choose(chosen) => @tool = chosen
      :press(step) => use_tool(step)
      :load(preset) => {
        @design = preset
        @last_drop = corner_drop
      }
      :slide(direction) => @design = slid(@design, direction)
      :start_motor => {
        // The motor makes its first drop at once, and the rest belong to that drop's step.
        @tool = :drop
        run_motor()
      }
      :undo => @history.undo(edit @design)
      :redo => @history.redo(edit @design)
    }
  }

  fn use_tool(step: Step) {
    match @tool {
      :drop => drop(step)
      :paint => @design.toggle_light(step.cell)
      :rising => @design.toggle_bend(step.cell, :rising)
      :falling => @design.toggle_bend(step.cell, :falling)
      :pipe => lay_pipe(step.cell)
      :glass => @design.toggle_glass(step.cell)
    }
  }

  // Returns false if the drop is refused.
  fn drop(step: Step) -> ignorable Bool {
    if not can_drop_on(@design.board, step.cell) {
      @complaint = glass_notice
      return false
    }

    made = add_one(@design.board, @design.lit, step)
    @last_drop = step
    @last_sums = sums_of(@design.board, @design.lit, step)
    @rolling.play(@design.lit, made)
    @design.lit = made.after
    true
  }

  action run_motor() {
    restart if running

    while drop(@last_drop) {
      await sleep(motor_pause)

      // A long ripple is the best part, so the next drop waits for it.
      while @rolling.is_carrying { await sleep(motor_pause) }

      // If another tab has saved meanwhile, this stops the motor.
      @saved.read_again()
      if not @is_motor_on { return }
    }
  }

  fn lay_pipe(cell: Cell) {
    first_end = @loose_end.take()
    end = RowEnd { row: cell.row, is_left: cell.column == 0 }
    if 0 < cell.column < max_side - 1 {
      @complaint = "A pipe starts and ends at the left or right edge."
    } else if @design.board.layout.other_end(end) is not none {
      @design.remove_pipe(end)
    } else if @design.board.layout.pipes.size >= max_pipes {
      @complaint = "There's only room for {max_pipes} pipes."
    } else if first_end is some(from) {
      if not @design.add_pipe(from, end) { @complaint = "A pipe has to lead to another row." }
    } else {
      @loose_end = end
    }
  }
}
