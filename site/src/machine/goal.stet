import ../rules/goals { Standing }
import ./geometry { Point }

// The tag under a total. It speaks for the total too.
pub view Goal(standing: Standing, at: Point) {
  state = if standing.is_met() { "met" } else { "not met" }

  <g
    class="goal"
    class.met={standing.is_met()}
    transform="translate({at.x} {at.y})"
    role="img"
    aria-label="{standing.line.title()}: total {standing.total}, goal {standing.goal}, {state}"
  >
    <rect x="-43" y="-18" width="86" height="36" rx="10"/>
    if standing.is_met() { <path class="check" d="M-36 1L-31 7L-22 -7"/> }
    <text x={if standing.is_met() { 10 } else { 0 }}>
      "{standing.goal}"
    </text>
  </g>
}
