// The screen on which a puzzle is played.
import icons { Icon }
import extra/undo
import widgets/shortcuts
import ./commands { Action, commands }
import ./finish { Finish, verdict }
import ./frame { Frame }
import ./machine/keypad { Keypad }
import ./machine/machine { Machine }
import ./compass { Compass }
import ./machine/trails { Preview, Sparks }
import ./ripple { ripple }
import ./rules/carry { add_one }
import ./rules/game { Game }
import ./rules/grid { Cell, Direction }
import ./rules/layout { Step }
import ./rules/puzzle { Puzzle }
import ./rules/sums { sums_of }
import ./tape { Tape }
import ./tool_button { ToolButton }
import ./brief { Brief }

// The children are shown once the puzzle is solved, and lead on from it.
pub view Play(puzzle: Puzzle, caption: Str, tip: Str, on.solve: Size, children: view()) {
  var game = Game(puzzle)
  var history = undo.History<Game>.new()
  var listener = shortcuts.Listener()
  var heading = Direction.left
  var aim: Cell? = none
  live rolling = ripple(puzzle.grid())
  live lit = @rolling.shown?.after else @game.lit
  live is_finished = @game.is_solved() and @rolling.shown is none

  // The drop that a press would make now.
  live aimed: Step? = if @aim is some(cell) and @rolling.shown is none and @game.allows(cell) {
    Step { cell, heading: @heading }
  } else {
    none
  }

  live sums = if @aimed is some(drop) {
    sums_of(puzzle.board, @game.lit, drop)
  } else {
    @game.last_sums()
  }

  fn drop_on(cell: Cell) {
    before = @game
    carry = @game.drop(Step { cell, heading: @heading }) else return
    @rolling.play(before.lit, carry)
    @history.record(before)
    if @game.is_solved() { on.solve(@game.drops.size) }
  }

  fn run(chosen: Action) {
    if chosen is :undo | :redo | :restart { @rolling.cut_short() }
    match chosen {
      :turn(direction) => @heading = direction
      :undo => @history.undo(edit @game)
      :redo => @history.redo(edit @game)
      :restart => @history.change(edit @game, it => it.go_back_to(0))
    }
  }

  layout = puzzle.board.layout

  <Frame
    title={puzzle.title}
    on.keydown={if @listener.press(event, commands) is some(id) { run(id) }}
  >
    <main class="bench" class.solved={@is_finished}>
      <Brief game={@game} caption={caption} tip={tip}/>
      <section>
        <Machine layout={layout} lit={@lit} target={puzzle.target} heading={@heading}>
          if @aimed is some(drop) {
            <Preview layout={layout} drop={drop} carry={add_one(puzzle.board, @game.lit, drop)}/>
          }
          if @rolling.shown is some(carry) { <Sparks layout={layout} carry={carry}/> }
          <Keypad
            layout={layout}
            lit={@game.lit}
            target={puzzle.target}
            aim={edit @aim}
            heading={edit @heading}
            on.press={drop_on(value)}
          />
        </Machine>
        <p class="sr-only" role="status">{report(@game)}</p>
        if @is_finished {
          <Finish drops={@game.drops.size} par={puzzle.par()} on.retry={run(:restart)}>
            children()
          </Finish>
        } else {
          <div class="controls">
            <Compass heading={edit @heading}/>
            <div class="row">
              <ToolButton label="Undo" disabled={not @history.can_undo()} on.click={run(:undo)}>
                <Icon name={icons.undo_2}/>
              </ToolButton>
              <ToolButton label="Redo" disabled={not @history.can_redo()} on.click={run(:redo)}>
                <Icon name={icons.redo_2}/>
              </ToolButton>
              <ToolButton
                label="Restart"
                disabled={@game.drops.is_empty()}
                on.click={run(:restart)}
              >
                <Icon name={icons.rotate_ccw}/>
              </ToolButton>
            </div>
          </div>
        }
      </section>
      <section><Tape grid={layout.grid} sums={@sums} is_preview={@aimed is not none}/></section>
    </main>
  </Frame>
}

// What a screen reader says after each drop.
fn report(game: Game) -> Text {
  if game.is_solved() { return verdict(game.drops.size, game.puzzle.par()) }
  "{game.missing()} to light, {game.strays()} to clear."
}
