// A game in progress, with its history, its ripple and its hint.
import extra/undo
import ./ripple { ripple }
import ./rules/advice { Advice, Adviser }
import ./rules/game { Game }
import ./rules/layout { Step }
import ./rules/puzzle { Puzzle }

pub helper session(puzzle: Puzzle, on.solve: Size) {
  pub var game = Game(puzzle)
  pub var history = undo.History<Game>.new()
  pub var hint: Advice? = none
  pub var has_hit_glass = false

  // This is outside the history, so that neither Undo nor Restart makes it forget.
  var adviser = Adviser(puzzle)

  live rolling = ripple(puzzle.grid())
  pub live carry = @rolling.shown
  pub live lit = @rolling.shown?.after else @game.lit
  pub live is_finished = @game.is_solved() and @rolling.shown is none

  pub fn drop(step: Step) {
    if @game.is_solved() { return }
    @has_hit_glass = puzzle.board.layout.glass.has(step.cell)
    before = @game
    made = @game.drop(step) else return
    @hint = none
    @rolling.play(before.lit, made)
    @history.record(before)
    if @game.is_solved() { on.solve(@game.drops.size) }
  }

  pub fn step_back() {
    if @history.undo(edit @game) { settle() }
  }

  pub fn step_forward() {
    if @history.redo(edit @game) { settle() }
  }

  pub fn take_back(count: Size) {
    @history.change(edit @game, it => it.go_back_to(it.drops.size - count))
    settle()
  }

  pub fn ask_for_hint() {
    if @game.is_solved() { return }
    @has_hit_glass = false
    @hint = @adviser.advise(@game)
  }

  // Clears away everything that was about the position before a jump.
  fn settle() {
    @rolling.cut_short()
    @hint = none
    @has_hit_glass = false
  }
}
