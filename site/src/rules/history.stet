// The workshop's Undo and Redo, and the text in which they're saved along with its board.
import json { Json }
import ./codes { Unusable, design_code, read_design }
import ./design { Design, full_grid, spiral }

// Past this, the oldest step is forgotten.
const max_steps = 1000

// Each step is a design's code. Undo and Redo take theirs from the ends of the lists.
pub data History { earlier: List<Text>, later: List<Text> }
History is Json

pub fn History.new() -> History { History { earlier: [], later: [] } }

pub fn History.can_undo(self) -> Bool { not @earlier.is_empty() }
pub fn History.can_redo(self) -> Bool { not @later.is_empty() }

// Adds a step for a change that has been made. `before` is what Undo will bring back.
pub fn History.record(edit self, before: Design) {
  claim @earlier.last() == design_code(before) and @later.is_empty()

  // The latest fifty steps stay within reach, in their order.
  claim every back in 1..=min(50, old @earlier.size) {
    @earlier.get(@earlier.size - 1 - back) == (old @earlier)[old @earlier.size - back]
  }

  if @earlier.size >= max_steps { _ = @earlier.remove(0) }
  @earlier.push(design_code(before))
  @later.clear()
}

pub fn History.undo(edit self, edit design: Design) {
  claim if (old @earlier).last() is some(code) {
    identical(design, restored(code))
      and @earlier + [code] == old @earlier
      and @later == old @later + [design_code(old design)]
  } else {
    identical(self, old self) and identical(design, old design)
  }

  code = @earlier.pop() else return
  @later.push(design_code(design))
  design = restored(code)
}

pub fn History.redo(edit self, edit design: Design) {
  claim if (old @later).last() is some(code) {
    identical(design, restored(code))
      and @later + [code] == old @later
      and @earlier == old @earlier + [design_code(old design)]
  } else {
    identical(self, old self) and identical(design, old design)
  }

  code = @later.pop() else return
  @earlier.push(design_code(design))
  design = restored(code)
}

// All of these steps, or none if one can't be used. Looking for loops is slow, so the steps that
// are in `trusted` aren't checked again.
pub fn History.checked(self, trusted: History = History()) -> History {
  claim if trusted.is_sound() { result.is_sound() }
  claim if trusted.is_sound() {
    result == if @is_sound() { self } else { History() }
  }

  known = Set.of(trusted.earlier + trusted.later)
  is_usable = (@earlier + @later).all(code => known.has(code) or usable_design(code) is not none)
  if is_usable { self } else { History() }
}

spec fn History.is_sound(self) -> Bool {
  every code in @earlier + @later { usable_design(code) is not none }
}

pub fn restored(code: Str) -> Design { usable_design(code) else spiral() }

fn usable_design(code: Str) -> Design? {
  found = read_design(code) catch Unusable(_) { return none }
  if found.board.layout.grid == full_grid { found } else { none }
}

// The board's code and its steps are saved as one text, so that no tab sees one without the other.
// Each has its own line of JSON, so that the board can be read whatever has become of the steps.
pub data Saved { board: Text = "", history: History = History() }
Saved is Json

pub fn saved_text(saved: Saved) -> Text {
  "{json.encode(saved.board)}\n{json.encode(saved.history)}"
}

pub fn read_saved(text: Str) -> Saved? {
  (board, steps) = text.cut('\n')
  history = json.try_decode<History>(steps else "") else History()
  Saved { board: try json.try_decode<Text>(board), history }
}
