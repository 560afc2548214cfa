// The screen on which someone builds a board of their own, and watches it count.
import icons { Icon }
import widgets/shortcuts
import ../commands { workshop_commands }
import ../compass { Compass }
import ../frame { Frame }
import ../machine/aim { aiming }
import ../machine/geometry { exit_at }
import ../machine/trails { Beacon, LoopTrail }
import ../playfield { DropTape, Playfield, UndoAndRedo }
import ../rules/design { blank, spiral }
import ../rules/grid { Direction }
import ./bench { Tool, workbench }
import ./maker { PuzzleMaker }

// This outlasts the screen, so that Undo still works after a look at another.
live bench = workbench()

pub view Workshop() {
  live is_ready = @bench.tool == :drop and @bench.carry is none
  live aim = aiming(@bench.design.board, @bench.design.lit, @is_ready)
  var listener = shortcuts.Listener()

  task stop_on_leaving {
    on_exit(() => @bench.leave())
    await sleep(forever)
  }

  fn hear_key(event: KeyEvent) {
    match @listener.press(event, workshop_commands) {
      some(:turn(direction)) => @aim.turn(direction)
      some(:undo) => @bench.ask(:undo)
      some(:redo) => @bench.ask(:redo)
      else => return
    }
  }

  layout = @bench.design.board.layout

  // The workshop has no mode of its own. Its links and its help are Picture's.
  <Frame title="Workshop" mode={:picture} keys={workshop_commands} on.keydown={hear_key(event)}>
    <main class="bench">
      <Toolbox bench={@bench}/>
      <section>
        <Playfield
          layout={layout}
          lit={@bench.design.lit}
          ripple={@bench.carry}
          clues={:no_picture}
          aim={@aim}
          can_hold={@bench.tool == :drop}
          on.press={@bench.ask(:press(value))}
        >
          if @bench.loose_end is some(end) { <Beacon cell={exit_at(layout.grid, end).cell}/> }
          if @bench.refused is some(found) { <LoopTrail found={found}/> }
        </Playfield>
        <div class="controls">
          <Compass heading={@aim.heading} on.turn={@aim.turn(value)}/>
          <WorkshopButtons bench={@bench}/>
        </div>
        <p class="notice" class.danger={@bench.refused is not none} role="status">
          {@bench.notice}
        </p>
      </section>
      <section class="papers">
        <PuzzleMaker design={@bench.design}/>
        if @bench.tool == :drop {
          <DropTape grid={layout.grid} aim={@aim} last_sums={() => @bench.last_sums}/>
        }
      </section>
    </main>
  </Frame>
}

view Toolbox(bench: workbench) {
  <section>
    <header>
      <p class="eyebrow">"Build your own"</p>
      <h1>"Workshop"</h1>
    </header>
    <div class="tools" role="group" aria-label="Tool">
      for tool in Tool.all {
        <button aria-pressed={tool == bench.tool} on.click={bench.ask(:choose(tool))}>
          {tool.label}
        </button>
      }
    </div>
    <p class="guide">{bench.tool.guide}</p>
    <div class="whole-board">
      <div class="row">
        <span class="eyebrow">"Start from"</span>
        <button class="small" on.click={bench.ask(:load(blank()))}>"Blank"</button>
        <button class="small" on.click={bench.ask(:load(spiral()))}>"Spiral"</button>
      </div>
      <SlideRow on.slide={bench.ask(:slide(value))}/>
    </div>
  </section>
}

// These buttons have words, so that nobody takes them for the carry's arrows.
view SlideRow(on.slide: Direction) {
  <div class="slide row" role="group" aria-label="Slide">
    <span class="eyebrow" aria-hidden="true">"Slide"</span>
    for direction in Direction.all {
      <button class="small" aria-label="Slide {direction.name}" on.click={on.slide(direction)}>
        {direction.name}
      </button>
    }
  </div>
}

view WorkshopButtons(bench: workbench) {
  <div class="row">
    <UndoAndRedo
      can_undo={bench.history.can_undo()}
      can_redo={bench.history.can_redo()}
      on.undo={bench.ask(:undo)}
      on.redo={bench.ask(:redo)}
    />
    <button class="primary" on.click={bench.toggle_motor()}>
      <Icon name={if bench.is_motor_on { icons.pause } else { icons.play }}/>
      if bench.is_motor_on { "Stop motor" } else { "Run motor" }
    </button>
  </div>
}
