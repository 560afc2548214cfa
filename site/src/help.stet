import widgets/dialog
import widgets/shortcuts { Command }
import ./commands { Action }
import ./machine/wheel { Wheel }
import ./mode { Mode }
import ./pencil { Mark }
import ./rules/grid { Cell }
import ./rules/sketch { layout_of }

pub view Help(mode: Mode, keys: [Command<Action>], on.close) {
  <dialog.Dialog class="help" aria-label="How to play" on.close={on.close()}>
    <h2 tabindex="-1" autofocus>"How to play"</h2>
    <p>
      "Drop a one on a dark cell, and it lights. Drop it on a lit cell, and that goes dark and " "carries the one onward, until it finds a dark cell or a drain. Draw the picture in par for " "three stars."
    </p>
    <ul>
      if mode == :picture {
        <Sample is_lit={true} is_wanted={true}>"In the picture, and lit"</Sample>
        <Sample is_wanted={true}>"Still to light"</Sample>
        <Sample is_lit={true} is_wanted={false}>"A stray, to clear"</Sample>
      } else {
        <Sample is_lit={true} is_marked={true}>"A pencil mark"</Sample>
      }
      <Sample part="/">"A bend turns a carry"</Sample>
      <Sample part="o">"Glass admits only carries"</Sample>
    </ul>
    <p>
      "Every row and column is a binary number, with a total at each end. The cell nearest a total " "is its highest place, so a carry runs toward the total that it adds to. Where a row ends in " "a colored pipe, its overflow enters another row."
    </p>
    <p>
      "In Numbers, the picture is hidden until you draw it. Under each total is its goal, which gets " "a check mark when it's met. Meet every goal in one margin, and the picture is drawn. The " "ledger gives the least to add to each line, ignoring bends, pipes and glass. A sum such as " "6 + 3 = 8 + 1 means that the line must roll over. The pencil marks cells, just as " "notes for yourself."
    </p>
    <p>
      "Click a cell to drop, or drag from it to choose the direction too. Hold a finger on it " "for half a second to read its sum on the tape, without dropping. On a keyboard, Tab to " "the board, move with the arrows and drop with Enter."
    </p>
    <shortcuts.Sheet commands={keys}/>
    <button class="primary" on.click={on.close()}>"Got it"</button>
  </dialog.Dialog>
}

view Sample(
  part: Str = ".",
  is_lit: Bool = false,
  is_wanted: Bool? = none,
  is_marked: Bool = false,
  children: view(),
) {
  cell = Cell { row: 0, column: 0 }

  <li>
    <svg viewBox="0 0 100 100" aria-hidden="true">
      <Wheel layout={layout_of(part)} cell={cell} is_lit={is_lit} is_wanted={is_wanted}/>
      if is_marked { <Mark cell={cell}/> }
    </svg>
    children()
  </li>
}
