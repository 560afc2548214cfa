// The adding machine's paper tape, which writes a drop out as arithmetic.
import ./rules/grid { Grid }
import ./rules/sums { Sum }

pub view Tape(grid: Grid, sums: [Sum], is_preview: Bool) {
  <div class="tape">
    if sums.is_empty() {
      <h2>"The tape"</h2>
      <p>"Point at a cell or hold it, and its sum is printed here."</p>
    } else {
      <h2>
        if is_preview { "If you drop here" } else { "Your last drop" }
      </h2>
    }
    if sums.size > 0 { <Entry grid={grid} sums={sums} index={0}/> }

    // Only these scroll, so that where the carry starts and where it ends stay in view.
    if sums.size > 2 {
      <div class="middle" role="group" aria-label="The sums in between" tabindex="0" key={sums}>
        for index in 1..sums.size - 1 { <Entry grid={grid} sums={sums} index={index}/> }
      </div>
    }
    if sums.size > 1 { <Entry grid={grid} sums={sums} index={sums.size - 1}/> }
  </div>
}

view Entry(grid: Grid, sums: [Sum], index: Int) {
  sum = sums[index]

  <div class="sum">
    <h3>"{sum.line.title()} {sum.line.heading.arrow}"</h3>
    if index == 0 {
      places = sum.line.length(grid)
      <Figure sign="" amount={sum.before} places={places}/>
      <Figure sign="+" amount={sum.added} places={places}/>
      <Figure sign="=" amount={sum.after + sum.carried} places={places}/>
    } else {
      <p>"{sum.before} + {sum.added} = {sum.after + sum.carried}"</p>
    }
    if remark_on(sum, sums.get(index + 1)) is some(remark) { <p class="remark">{remark}</p> }
  </div>
}

view Figure(sign: Str, amount: Int, places: Int) {
  <p class="figure" class.answer={sign == "="}>
    <span>"{sign} "</span>
    <span>"{amount.to_radix(2).pad_start(places, fill: '0')} "</span>
    <span>"{amount}"</span>
  </p>
}

fn remark_on(sum: Sum, next: read Sum?) -> Text? {
  turn = if sum.is_turned { "round the bend and " } else { "" }
  way_out = match sum.ending {
    :landed => return none
    :bend => "round the bend"
    :pipe => "{turn}into the pipe"
    :drain => "{turn}down the drain"
  }

  remark = "{sum.carried} goes {way_out}, leaving {sum.after}"
  entered = next else return remark
  "{remark}. The carried one is worth {entered.added} in {entered.line.title().lower_ascii()}."
}
