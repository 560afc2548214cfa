// Shows a carry one cell at a time. The game has already moved on, so nobody has to wait for this.
import ./rules/carry { Carry }
import ./rules/grid { Grid, Lights }
import ./sound

const hop_time = 120ms
const overflow_time = 340ms
const afterglow = 450ms

pub helper ripple(grid: Grid) {
  // The part of the carry that has been shown so far.
  pub var shown: Carry? = none
  pub var is_carrying = false

  pub action play(before: Lights, carry: Carry) {
    restart if running

    @is_carrying = true
    var so_far = Carry { cleared: [], landing: none, after: before }
    for count, step in carry.cleared {
      sound.hop(count)
      so_far.cleared.push(step)
      so_far.after.swap_remove(step.cell)
      @shown = so_far
      await sleep(
        if grid.neighbor(step.cell, step.heading) is none { overflow_time } else { hop_time }
      )
    }

    if carry.landing is none { sound.drain() } else { sound.land(carry.cleared.size) }
    @shown = carry
    @is_carrying = false
    await sleep(afterglow)
    @shown = none
  }

  pub fn cut_short() {
    play.stop()
    @is_carrying = false
    @shown = none
  }
}
