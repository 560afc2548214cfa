// What each line still needs, in the direction that's chosen.
import ./rules/goals { Standing, standings }
import ./rules/grid { Direction, Lights }
import ./rules/puzzle { Puzzle }

pub view Ledger(puzzle: Puzzle, lit: Lights, heading: Direction) {
  <div class="ledger">
    <h2 class="eyebrow">"Ledger, carrying {heading.name}"</h2>
    <dl>
      for standing in standings(puzzle.grid(), lit, puzzle.target, heading)
          key standing.line.index {
        <dt>{standing.line.title()}</dt>
        <dd class.met={standing.is_met()}>{entry_for(standing)}</dd>
      }
    </dl>
  </div>
}

fn entry_for(standing: Standing) -> Text {
  if standing.is_met() { return "met" }
  overflow = if standing.rollover > 0 { "{standing.rollover} + " } else { "" }
  "{standing.total} + {standing.gap} = {overflow}{standing.goal}"
}
