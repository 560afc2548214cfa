import icons { Icon }
import ./rules/grid { Direction }

// Chooses the way that the next carry goes.
pub view Compass(heading: Direction, on.turn: Direction) {
  <div class="compass" role="group" aria-label="Direction of the carry">
    <span class="eyebrow wide-only" aria-hidden="true">"Carry"</span>
    for direction in Direction.all {
      <button
        class="icon"
        aria-label="Carry {direction.name}"
        aria-pressed={direction == heading}
        on.click={on.turn(direction)}
      >
        match direction {
          :left => <Icon name={icons.arrow_left}/>
          :up => <Icon name={icons.arrow_up}/>
          :down => <Icon name={icons.arrow_down}/>
          :right => <Icon name={icons.arrow_right}/>
        }
      </button>
    }
  </div>
}
