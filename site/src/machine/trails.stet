// The marks that a carry leaves on the board, before it's dropped and as it runs.
import ../rules/board { Loop }
import ../rules/carry { Carry }
import ../rules/grid { Cell }
import ../rules/layout { Layout, Step }
import ../rules/totals { line_of, worth }
import ./geometry { center, hop_route, path_through }

pub view Preview(layout: Layout, drop: Step, carry: Carry) {
  at = center(drop.cell)

  <g class="preview" aria-hidden="true">
    <marker id="tip" orient="auto" markerUnits="userSpaceOnUse" overflow="visible">
      <path class="tip" d="M-11 -11L7 0L-11 11Z"/>
    </marker>
    for i, step in carry.cleared key i {
      route = path_through(hop_route(layout, step))
      <path class="edge" d={route}/>
      <path class="hop" d={route} marker-end="url(#tip)"/>
    }
    if carry.landing is some(landing) { <Ring cell={landing.cell}/> }
    <g class="worth" transform="translate({at.x + 34} {at.y - 40})">
      <rect x="-27" y="-15" width="54" height="30" rx="15"/>
      <text>"+{worth(line_of(drop).place_of(layout.grid, drop.cell))}"</text>
    </g>
  </g>
}

pub view Sparks(layout: Layout, carry: Carry) {
  <g class="sparks" aria-hidden="true">
    for step in carry.cleared key (step.cell.row, step.cell.column) {
      route = hop_route(layout, step)
      <path class="spark" class.piped={route.size > 2} d={path_through(route)} pathLength="1"/>
    }
    if carry.landing is some(landing) {
      <Ring key={(landing.cell.row, landing.cell.column)} cell={landing.cell}/>
    }
  </g>
}

pub view LoopTrail(found: Loop) {
  <g class="loop" aria-hidden="true">
    for i, step in found.steps key i { <path d={path_through(hop_route(found.layout, step))}/> }
  </g>
}

pub view Beacon(cell: Cell) {
  <g class="beacon" aria-hidden="true"><Ring cell={cell}/></g>
}

view Ring(cell: Cell) {
  at = center(cell)

  <rect class="ring" x={at.x - 44} y={at.y - 44} width="88" height="88" rx="18"/>
}
