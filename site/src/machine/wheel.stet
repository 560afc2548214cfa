import ../rules/grid { Cell }
import ../rules/layout { Layout }
import ./geometry { center }

// One cell, drawn as an odometer's wheel. `is_wanted` is none if there's no picture to match.
pub view Wheel(layout: Layout, cell: Cell, is_lit: Bool, is_wanted: Bool?) {
  at = center(cell)

  <g
    class="wheel"
    class.lit={is_lit}
    class.wanted={is_wanted == true}
    class.stray={is_lit and is_wanted == false}
    style.animation-delay="{60 * (cell.row + cell.column)}ms"
    transform="translate({at.x} {at.y})"
  >
    <rect class="face" x="-39" y="-39" width="78" height="78" rx="14"/>
    if layout.bends.get(cell) is some(bend) {
      <path class="bend" d={if bend == :rising { "M-30 30L30 -30" } else { "M-30 -30L30 30" }}/>
      <circle class="hub" r="19"/>
    }
    <svg x="-39" y="-39" width="78" height="78">
      // A new key starts the roll again.
      <g class="digits" key={is_lit}>
        <text x="39" y="-39">
          if is_lit { "0" } else { "1" }
        </text>
        <text class="digit" x="39" y="39">
          if is_lit { "1" } else { "0" }
        </text>
      </g>
    </svg>
    <rect x="-39" y="-39" width="78" height="78" rx="14" fill="url(#drum)"/>
    if layout.glass.has(cell) {
      <rect class="glass" x="-47" y="-47" width="94" height="94" rx="4"/>
      <path class="glint" d="M-39 -14L-14 -39M-39 -27L-27 -39M20 39L39 20"/>
    }
  </g>
}

// The shading that makes every wheel look round.
pub view DrumShading() {
  <linearGradient id="drum" x2="0" y2="1">
    <stop offset="0" stop-color="#000" stop-opacity="0.2"/>
    <stop offset="0.35" stop-color="#fff" stop-opacity="0.07"/>
    <stop offset="0.6" stop-color="#000" stop-opacity="0"/>
    <stop offset="1" stop-color="#000" stop-opacity="0.28"/>
  </linearGradient>
}
