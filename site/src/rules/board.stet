// A Board is a layout on which no carry can circle forever, even if every cell stayed lit.
import ./grid { Cell, Direction, max_side }
import ./layout { Layout, Step }

// A track with more steps than this has taken one of them twice.
const longest_track = 4 * max_side * max_side

// The steps of a closed loop, in order, and the layout that has it.
pub data Loop { layout: Layout, steps: List<Step> }

// Whether a carry that never stopped would reach a drain in at most this many hops.
pub spec fn drains_within(layout: Layout, step: Step, hops: Int) -> Bool {
  if hops <= 0 { return false }
  next = layout.next(step) else return true
  drains_within(layout, next, hops - 1)
}

// The rule that every Board keeps: whichever way a carry sets out, its track reaches a drain.
pub spec fn has_no_loop(layout: Layout) -> Bool {
  every step: Step {
    if layout.grid.has(step.cell) { drains_within(layout, step, longest_track) }
  }
}

// Equal layouts may hold their bends in different orders, which makes no difference to a carry.
pub proof fn equal_has_no_loop(layout: Layout, other: Layout) {
  require other == layout and has_no_loop(layout)
  claim has_no_loop(other)

  prove every step: Step {
    drains_within(other, step, longest_track) == drains_within(layout, step, longest_track)
  } by {
    drain_alike(layout, other, step, longest_track)
  }
}

proof fn drain_alike(layout: Layout, other: Layout, step: Step, hops: Size) {
  require other == layout
  claim drains_within(other, step, hops) == drains_within(layout, step, hops)

  if hops > 0 and layout.next(step) is some(next) { drain_alike(layout, other, next, hops - 1) }
}

pub type Board { pub readonly layout: Layout }
  claim has_no_loop(@layout)

pub fn Board.new(layout: Layout) -> Board fails Loop {
  claim succeeds == has_no_loop(layout)
  claim if succeeds { identical(result.layout, layout) }

  if all_steps(layout).first_where(step => not drains(layout, step, longest_track)) is some(stuck) {
    fail loop_from(layout, stuck)
  }

  Board { layout }
}

// Every cell with every heading.
pub fn all_steps(layout: Layout) -> List<Step> {
  claim every step: Step { result.has(step) == layout.grid.has(step.cell) }

  var steps = List<Step>()
  for cell in layout.grid.cells() {
    for heading in Direction.all { steps.push(Step { cell, heading }) }
  }

  steps
}

fn drains(layout: Layout, step: Step, hops: Size) -> Bool {
  claim result == drains_within(layout, step, hops)

  if hops == 0 { return false }
  next = layout.next(step) else return true
  drains(layout, next, hops - 1)
}

fn loop_from(layout: Layout, start: Step) -> Loop {
  var steps = List<Step>(), step = start
  for _ in 0..longest_track {
    steps.push(step)
    step = layout.next(step) else break
    if step == start { break }
  }

  Loop { layout, steps }
}

// The whole way from a step to its drain. A real carry stops at the first empty cell on it.
pub fn Board.track(self, start: Step) -> List<Step> {
  require @layout.grid.has(start.cell)
  claim terminates
  claim never panics
  claim result.size > 0 and result[0] == start
  claim every i in 0..result.size { @layout.next(result[i]) == result.get(i + 1) }

  var steps: List<Step> = [start]
  while @layout.next(steps[steps.size - 1]) is some(next) {
    invariant drains_within(@layout, steps[steps.size - 1], longest_track + 1 - steps.size)
    decreases longest_track + 1 - steps.size

    steps.push(next)
  }

  steps
}
