// The fewest drops in which each level has been drawn in each mode, kept in the browser.
import json { Json }
import storage
import ./mode { Mode }
import ./rules/levels { Level }

data Scores { best: Map<Text, Size> = Map() }
Scores is Json

// Each mode has its own slot, so that a tab from before Numbers can't drop its scores.
live picture_scores = storage.slot("carry-the-one.scores", Scores {})
live number_scores = storage.slot("carry-the-one.number-scores", Scores {})

pub fn best_for(mode: Mode, level: Level) -> Size? {
  match mode {
    :picture => @picture_scores.value.best.get(level.picture.name)
    :numbers => @number_scores.value.best.get(level.picture.name)
  }
}

pub fn record(mode: Mode, level: Level, drops: Size) {
  name = level.picture.name
  match mode {
    :picture => @picture_scores.change(it => it.keep_best(name, drops))
    :numbers => @number_scores.change(it => it.keep_best(name, drops))
  }
}

fn Scores.keep_best(edit self, name: Str, drops: Size) {
  @best[name] = min(@best.get(name) else drops, drops)
}

pub fn first_unsolved(mode: Mode) -> Int? {
  levels.all.find_where(level => best_for(mode, level) is none)
}
