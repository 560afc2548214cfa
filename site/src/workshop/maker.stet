import random
import router
import ../rules/codes { puzzle_code }
import ../rules/design { Design }
import ../rules/lucky { Difficulty, puzzle_from }
import ../shared { longest_title }

// These outlast the screen, for someone who tries their puzzle and comes back to change it.
var title = ""
var difficulty = Difficulty.gentle

pub view PuzzleMaker(design: Design) {
  // The design that no puzzle could be made of. The complaint goes once that has been changed.
  var hopeless: Design? = none

  fn make() {
    var rng = random.new(Random.below(1_000_000_000))
    if puzzle_from(@title, design.board, design.lit, @difficulty, edit rng) is some(puzzle) {
      router.push("?title={@title}&shared={puzzle_code(puzzle)}")
    } else {
      @hopeless = design
    }
  }

  <form class="maker" on.submit={make()}>
    <h2>"Make it a puzzle"</h2>
    <p>"What's lit is the picture. The machine scrambles it, and you get a link to send."</p>
    <label>
      "Name" <input maxlength={longest_title} placeholder="Untitled" value={edit @title}/>
    </label>
    <label>
      "Difficulty"
      <select value={edit @difficulty}>
        for choice in Difficulty.all { <option value={choice.name}>{choice.title}</option> }
      </select>
    </label>
    <button disabled={design.lit.is_empty()}>"Scramble it"</button>
    if design.lit.is_empty() {
      <p>"Paint something first."</p>
    } else if @hopeless == design {
      <p role="alert">"The machine couldn't scramble that. Try it with less glass."</p>
    }
  </form>
}
