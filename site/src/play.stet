// The screen on which a puzzle is played.
import icons { Icon }
import widgets/shortcuts
import ./brief { Brief }
import ./commands { Action, puzzle_commands }
import ./compass { Compass }
import ./copy_link { CopyLink }
import ./finish { Finish, verdict }
import ./frame { Frame }
import ./hint { Hint }
import ./ledger { Ledger }
import ./machine/aim { aiming }
import ./machine/clues { Clues }
import ./machine/trails { Beacon }
import ./mode { Mode }
import ./pencil { Mark, pencil }
import ./playfield { DropTape, Playfield, UndoAndRedo, glass_notice }
import ./rules/game { Game }
import ./rules/grid { Cell, Direction }
import ./rules/layout { Step }
import ./rules/puzzle { Puzzle }
import ./session { session }
import ./tool_button { ToolButton }

// `address` opens this puzzle in Picture. The children are shown once it's solved, and lead on.
pub view Play(
  puzzle: Puzzle,
  mode: Mode,
  address: Href,
  caption: Str,
  tip: Str,
  offers_link: Bool = false,
  on.solve: Size,
  children: view(),
) {
  live play = session(puzzle, on.solve: on.solve(value))
  live notes = pencil()
  live is_ready = not @notes.is_on and @play.carry is none and not @play.game.is_solved()
  live aim = aiming(puzzle.board, @play.game.lit, @is_ready)
  var listener = shortcuts.Listener()

  // Numbers keeps the picture back until it's drawn.
  live clues: Clues = match mode {
    :picture => :outlines(puzzle.target)
    :numbers if @play.is_finished => :outlines_and_goals(puzzle.target)
    :numbers => :goals(puzzle.target)
  }

  live shown_marks = if @play.is_finished { Set<Cell>() } else { @notes.marks }

  fn run(chosen: Action) {
    match chosen {
      :turn(direction) => @aim.turn(direction)
      :undo => @play.step_back()
      :redo => @play.step_forward()
      :restart => @play.take_back(@play.game.drops.size)
      :hint => {
        @play.ask_for_hint()
        if @play.hint is some(:drop(step)) {
          @aim.turn(step.heading)
          @notes.put_down()
        }
      }
      :pencil => if not @play.is_finished { @notes.toggle() }
    }
  }

  fn press(step: Step) {
    if not @notes.is_on {
      @play.drop(step)
    } else if not @play.is_finished {
      @notes.press(step.cell)
    }
  }

  game = @play.game

  <Frame
    title={puzzle.title}
    mode={mode}
    keys={puzzle_commands(mode)}
    on.keydown={if @listener.press(event, puzzle_commands(mode)) is some(id) { run(id) }}
  >
    <main class="bench" class.solved={@play.is_finished}>
      <Brief
        game={game}
        picture={@clues.shown_picture()}
        mode={mode}
        address={address}
        caption={caption}
        tip={tip}
      >
        if offers_link { <CopyLink/> }
      </Brief>
      <section>
        <Playfield
          layout={puzzle.board.layout}
          lit={game.lit}
          ripple={@play.carry}
          clues={@clues}
          marks={@shown_marks}
          aim={@aim}
          can_hold={not @notes.is_on}
          on.press={press(value)}
        >
          for cell in @shown_marks key (cell.row, cell.column) { <Mark cell={cell}/> }
          if @play.hint is some(:drop(step)) { <Beacon cell={step.cell}/> }
        </Playfield>
        if @play.is_finished {
          <Finish drops={game.drops.size} par={puzzle.par()} on.retry={run(:restart)}>
            children()
          </Finish>
        } else {
          <div class="controls" class.with-pencil={mode == :numbers}>
            <Compass heading={@aim.heading} on.turn={@aim.turn(value)}/>
            <PuzzleButtons play={@play} mode={mode} notes={@notes} on.run={run(value)}/>
          </div>
        }
        <Notice play={@play} mode={mode}/>
      </section>
      <section class="papers">
        if @clues.shown_picture() is none {
          <Ledger puzzle={puzzle} lit={@play.lit} heading={@aim.heading}/>
        }
        <DropTape grid={puzzle.grid()} aim={@aim} last_sums={() => @play.game.last_sums()}/>
      </section>
    </main>
  </Frame>
}

view PuzzleButtons(play: session, mode: Mode, notes: pencil, on.run: Action) {
  <div class="row">
    if mode == :numbers {
      <ToolButton label="Pencil" aria-pressed={notes.is_on} on.click={on.run(:pencil)}>
        <Icon name={icons.pencil}/>
      </ToolButton>
    }
    <UndoAndRedo
      can_undo={play.history.can_undo()}
      can_redo={play.history.can_redo()}
      on.undo={on.run(:undo)}
      on.redo={on.run(:redo)}
    />
    <ToolButton label="Restart" disabled={play.game.drops.is_empty()} on.click={on.run(:restart)}>
      <Icon name={icons.rotate_ccw}/>
    </ToolButton>
    <ToolButton label="Hint" on.click={on.run(:hint)}><Icon name={icons.lightbulb}/></ToolButton>
  </div>
}

view Notice(play: session, mode: Mode) {
  <p class="notice" role="status">
    if play.has_hit_glass {
      {glass_notice}
    } else if play.hint is some(advice) {
      <Hint advice={advice} lit={play.game.lit} on.take_back={play.take_back(value)}/>
    } else {
      <span class="sr-only">{report(play.game, mode)}</span>
    }
  </p>
}

// What a screen reader says after each drop.
fn report(game: Game, mode: Mode) -> Text {
  if mode == :numbers { return report_goals(game) }
  if game.is_solved() { return verdict(game.drops.size, game.puzzle.par()) }
  "{game.missing()} to light, {game.strays()} to clear."
}

fn report_goals(game: Game) -> Text {
  goals = Direction.all.flat_map(side => game.margin(side))
  tally = "{goals.count(goal => goal.is_met())} of {goals.size} goals met"
  if game.is_solved() {
    return "{tally}. {verdict(game.drops.size, game.puzzle.par())}"
  }

  // Words that haven't changed aren't spoken, and a drop may leave the tally as it was.
  "{tally} after {game.drops.size.with_noun("drop", "drops")}."
}
