// The screen on which a puzzle is played.
import ./machine/keypad { Keypad }
import ./machine/machine { Machine }
import ./compass { Compass }
import ./rules/game { Game }
import ./rules/grid { Cell, Direction }
import ./rules/layout { Step }
import ./rules/puzzle { Puzzle }
import ./brief { Brief }

pub view Play(puzzle: Puzzle, caption: Str, tip: Str) {
  var game = Game(puzzle)
  var heading = Direction.left

  fn drop_on(cell: Cell) { _ = @game.drop(Step { cell, heading: @heading }) }

  layout = puzzle.board.layout

  <main class="bench">
    <Brief game={@game} caption={caption} tip={tip}/>
    <section>
      <Machine layout={layout} lit={@game.lit} target={puzzle.target} heading={@heading}>
        <Keypad layout={layout} lit={@game.lit} target={puzzle.target} on.press={drop_on(value)}/>
      </Machine>
      <div class="controls"><Compass heading={edit @heading}/></div>
    </section>
  </main>
}
