// Draws a board. Its children are drawn on top, in the same coordinates.
import ../rules/goals { standings }
import ../rules/grid { Direction, Lights }
import ../rules/layout { Layout }
import ../rules/totals { lines, total }
import ./clues { Clues }
import ./geometry { drains, goal_position, path_through, pipe_route, total_position, view_box }
import ./goal { Goal }
import ./wheel { DrumShading, Wheel }

pub view Machine(layout: Layout, lit: Lights, clues: Clues, heading: Direction, children: view()) {
  <svg
    class="machine"
    viewBox={view_box(layout, clues.has_goals())}
    role="group"
    aria-label="Board"
  >
    <defs><DrumShading/></defs>
    <g aria-hidden="true">
      <Plumbing layout={layout}/>
      for cell in layout.grid.cells() key (cell.row, cell.column) {
        <Wheel
          layout={layout}
          cell={cell}
          is_lit={lit.has(cell)}
          is_wanted={clues.shown_picture().map(it => it.has(cell))}
        />
      }
    </g>
    for side in Direction.all {
      <Margin layout={layout} lit={lit} clues={clues} side={side} is_ahead={side == heading}/>
    }
    children()
  </svg>
}

view Plumbing(layout: Layout) {
  for index in 0..layout.pipes.size {
    route = path_through(pipe_route(layout, index))
    <path class="casing" d={route}/>
    <path class="pipe pipe-{index}" d={route}/>
  }
  for at in drains(layout) key (at.x, at.y) {
    <g class="drain" transform="translate({at.x} {at.y})">
      <circle r="10"/>
      <path d="M-3 -8V8M3 -8V8"/>
    </g>
  }
}

view Margin(layout: Layout, lit: Lights, clues: Clues, side: Direction, is_ahead: Bool) {
  has_goals = clues.has_goals()

  <g
    class="margin margin-{side.name}"
    class.ahead={is_ahead}
    role="group"
    aria-label="Totals, carrying {side.name}"
  >
    for line in lines(layout.grid, side) key line.index {
      at = total_position(layout, line, has_goals)
      amount = total(layout.grid, lit, line)
      <text key={amount} x={at.x} y={at.y} aria-hidden={has_goals}>"{amount}"</text>
    }
    if clues is :goals(picture) | :outlines_and_goals(picture) {
      for standing in standings(layout.grid, lit, picture, side) key standing.line.index {
        <Goal standing={standing} at={goal_position(layout, standing.line)}/>
      }
    }
  </g>
}
