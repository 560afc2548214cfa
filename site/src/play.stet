// The screen on which a puzzle is played.
import ./machine/keypad { Keypad }
import ./machine/machine { Machine }
import ./compass { Compass }
import ./machine/trails { Preview, Sparks }
import ./ripple { ripple }
import ./rules/carry { add_one }
import ./rules/game { Game }
import ./rules/grid { Cell, Direction }
import ./rules/layout { Step }
import ./rules/puzzle { Puzzle }
import ./rules/sums { sums_of }
import ./tape { Tape }
import ./brief { Brief }

pub view Play(puzzle: Puzzle, caption: Str, tip: Str) {
  var game = Game(puzzle)
  var heading = Direction.left
  var aim: Cell? = none
  live rolling = ripple(puzzle.grid())
  live lit = @rolling.shown?.after else @game.lit

  // The drop that a press would make now.
  live aimed: Step? = if @aim is some(cell) and @rolling.shown is none and @game.allows(cell) {
    Step { cell, heading: @heading }
  } else {
    none
  }

  live sums = if @aimed is some(drop) {
    sums_of(puzzle.board, @game.lit, drop)
  } else {
    @game.last_sums()
  }

  fn drop_on(cell: Cell) {
    before = @game.lit
    carry = @game.drop(Step { cell, heading: @heading }) else return
    @rolling.play(before, carry)
  }

  layout = puzzle.board.layout

  <main class="bench">
    <Brief game={@game} caption={caption} tip={tip}/>
    <section>
      <Machine layout={layout} lit={@lit} target={puzzle.target} heading={@heading}>
        if @aimed is some(drop) {
          <Preview layout={layout} drop={drop} carry={add_one(puzzle.board, @game.lit, drop)}/>
        }
        if @rolling.shown is some(carry) { <Sparks layout={layout} carry={carry}/> }
        <Keypad
          layout={layout}
          lit={@game.lit}
          target={puzzle.target}
          aim={edit @aim}
          heading={edit @heading}
          on.press={drop_on(value)}
        />
      </Machine>
      <div class="controls"><Compass heading={edit @heading}/></div>
    </section>
    <section><Tape grid={layout.grid} sums={@sums} is_preview={@aimed is not none}/></section>
  </main>
}
