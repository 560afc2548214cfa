// The parts that a puzzle's screen and the workshop share.
import icons { Icon }
import ./machine/aim { aiming }
import ./machine/clues { Clues }
import ./machine/keypad { Keypad }
import ./machine/machine { Machine }
import ./machine/trails { Preview, Sparks }
import ./rules/carry { Carry }
import ./rules/grid { Cell, Grid, Lights }
import ./rules/layout { Layout, Step }
import ./rules/sums { Sum }
import ./tape { Tape }
import ./tool_button { ToolButton }

pub const glass_notice = "That cell is under glass. Send a carry to it."

// A board that can be aimed at and pressed. `lit` is how the last drop left it, and `ripple` is as
// much of that drop's carry as has been shown. The children are a screen's own marks on the board.
// If `can_hold`, a finger that's held on a cell reads its sum, and doesn't press it.
pub view Playfield(
  layout: Layout,
  lit: Lights,
  ripple: read Carry?,
  clues: Clues,
  marks: Set<Cell> = Set(),
  aim: aiming,
  can_hold: Bool,
  on.press: Step,
  children: view(),
) {
  <Machine layout={layout} lit={ripple?.after else lit} clues={clues} heading={aim.heading}>
    children()
    if aim.drop is some(drop) and aim.carry is some(carry) {
      <Preview layout={layout} drop={drop} carry={carry}/>
    }
    if ripple is some(carry) { <Sparks layout={layout} carry={carry}/> }
    <Keypad
      layout={layout}
      lit={lit}
      target={clues.shown_picture()}
      marks={marks}
      aim={aim}
      can_hold={can_hold}
      on.press={on.press(Step { cell: value, heading: aim.heading })}
    />
  </Machine>
}

// The tape has the drop that's aimed, or else the last one that was made.
pub view DropTape(grid: Grid, aim: aiming, last_sums: fn() -> List<Sum>) {
  <Tape grid={grid} sums={aim.sums else last_sums()} is_preview={aim.drop is not none}/>
}

pub view UndoAndRedo(can_undo: Bool, can_redo: Bool, on.undo, on.redo) {
  <ToolButton label="Undo" disabled={not can_undo} on.click={on.undo()}>
    <Icon name={icons.undo_2}/>
  </ToolButton>
  <ToolButton label="Redo" disabled={not can_redo} on.click={on.redo()}>
    <Icon name={icons.redo_2}/>
  </ToolButton>
}
