// The screen on which someone builds a board of their own, and watches it count.
import icons { Icon }
import widgets/shortcuts
import ../commands { workshop_commands }
import ../compass { Compass }
import ../frame { Frame }
import ../machine/geometry { exit_at }
import ../machine/keypad { Keypad }
import ../machine/machine { Machine }
import ../machine/trails { Beacon, LoopTrail, Preview, Sparks }
import ../rules/carry { add_one }
import ../rules/design { blank, spiral }
import ../rules/grid { Cell, Direction }
import ../rules/layout { Step }
import ../rules/puzzle { can_drop_on }
import ../rules/sums { sums_of }
import ../tape { Tape }
import ../tool_button { ToolButton }
import ./bench { Tool, workbench }
import ./maker { PuzzleMaker }

// This outlasts the screen, so that Undo still works after a look at another.
live bench = workbench()

pub view Workshop() {
  var listener = shortcuts.Listener()
  var heading = Direction.left
  var aim: Cell? = none
  var reading: Cell? = none

  live is_idle = @bench.tool == :drop and @bench.shown is none
  live aimed: Step? = if (@aim else @reading) is some(cell)
      and @is_idle
      and can_drop_on(@bench.design.board, cell) {
    Step { cell, heading: @heading }
  } else {
    none
  }

  live sums = if @aimed is some(drop) {
    sums_of(@bench.design.board, @bench.design.lit, drop)
  } else {
    @bench.last_sums
  }

  task stop_on_leaving {
    on_exit(() => @bench.stop_work())
    await sleep(forever)
  }

  fn hear_key(event: KeyEvent) {
    match @listener.press(event, workshop_commands) {
      some(:turn(direction)) => @heading = direction
      some(:undo) => @bench.step_back()
      some(:redo) => @bench.step_forward()
      else => return
    }
  }

  board = @bench.design.board
  layout = board.layout

  <Frame title="Workshop" keys={workshop_commands} on.keydown={hear_key(event)}>
    <main class="bench">
      <Toolbox bench={@bench}/>
      <section>
        <Machine layout={layout} lit={@bench.lit} target={none} heading={@heading}>
          if @bench.loose_end is some(end) { <Beacon cell={exit_at(layout.grid, end).cell}/> }
          if @bench.refused is some(found) { <LoopTrail found={found}/> }
          if @aimed is some(drop) {
            <Preview layout={layout} drop={drop} carry={add_one(board, @bench.design.lit, drop)}/>
          }
          if @bench.shown is some(carry) { <Sparks layout={layout} carry={carry}/> }
          <Keypad
            layout={layout}
            lit={@bench.design.lit}
            target={none}
            can_read={@bench.tool == :drop}
            aim={edit @aim}
            reading={edit @reading}
            heading={edit @heading}
            on.press={@bench.press(Step { cell: value, heading: @heading })}
          />
        </Machine>
        <div class="controls">
          <Compass heading={edit @heading}/>
          <Buttons bench={@bench}/>
        </div>
        <p class="notice" class.danger={@bench.refused is not none} role="status">
          {@bench.notice}
        </p>
      </section>
      <section class="papers">
        <PuzzleMaker design={@bench.design}/>
        if @bench.tool == :drop {
          <Tape grid={layout.grid} sums={@sums} is_preview={@aimed is not none}/>
        }
      </section>
    </main>
  </Frame>
}

view Toolbox(bench: workbench) {
  <section>
    <header>
      <p class="eyebrow">"Build your own"</p>
      <h1>"Workshop"</h1>
    </header>
    <div class="tools" role="group" aria-label="Tool">
      for tool in Tool.all {
        <button aria-pressed={tool == bench.tool} on.click={bench.choose(tool)}>
          {tool.label}
        </button>
      }
    </div>
    <p class="guide">{bench.tool.guide}</p>
    <div class="whole-board">
      <div class="row">
        <span class="eyebrow">"Start from"</span>
        <button class="small" on.click={bench.load(blank())}>"Blank"</button>
        <button class="small" on.click={bench.load(spiral())}>"Spiral"</button>
      </div>
      <SlideRow on.slide={bench.slide(value)}/>
    </div>
  </section>
}

// These buttons have words, so that nobody takes them for the carry's arrows.
view SlideRow(on.slide: Direction) {
  <div class="slide row" role="group" aria-label="Slide">
    <span class="eyebrow" aria-hidden="true">"Slide"</span>
    for direction in Direction.all {
      <button class="small" aria-label="Slide {direction.name}" on.click={on.slide(direction)}>
        {direction.name}
      </button>
    }
  </div>
}

view Buttons(bench: workbench) {
  <div class="row">
    <ToolButton label="Undo" disabled={not bench.history.can_undo()} on.click={bench.step_back()}>
      <Icon name={icons.undo_2}/>
    </ToolButton>
    <ToolButton
      label="Redo"
      disabled={not bench.history.can_redo()}
      on.click={bench.step_forward()}
    >
      <Icon name={icons.redo_2}/>
    </ToolButton>
    <button class="primary" on.click={bench.toggle_motor()}>
      <Icon name={if bench.is_motor_on { icons.pause } else { icons.play }}/>
      if bench.is_motor_on { "Stop motor" } else { "Run motor" }
    </button>
  </div>
}
