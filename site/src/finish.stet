import ./rules/puzzle { stars_for }
import ./sound
import ./stars { StarRow }

// The score for a finished picture. Its children lead on to the next one.
pub view Finish(drops: Size, par: Size, on.retry, children: view()) {
  task celebrate { sound.fanfare() }

  <div class="finish">
    <StarRow earned={stars_for(drops, par)}/>
    <p id="verdict">{verdict(drops, par)}</p>
    <div class="row">
      <button class="ghost" on.click={on.retry()}>"Play again"</button>
      children()
    </div>
  </div>
}

pub fn verdict(drops: Size, par: Size) -> Text {
  standing = if drops == par {
    "right on par!"
  } else if drops < par {
    "{par - drops} under par!"
  } else {
    "{drops - par} over par."
  }

  "Drawn in {drops.with_noun("drop", "drops")}, {standing}"
}
