// The fewest drops in which each level has been drawn, kept in the browser.
import json { Json }
import storage
import ./rules/levels { Level }

data Scores { best: Map<Text, Size> = Map() }
Scores is Json

live scores = storage.slot("carry-the-one.scores", Scores {})

pub fn best_for(level: Level) -> Size? { @scores.value.best.get(level.picture.name) }

pub fn record(level: Level, drops: Size) {
  name = level.picture.name
  @scores.change(it => it.best[name] = min(it.best.get(name) else drops, drops))
}

pub fn first_unsolved() -> Int? { levels.all.find_where(level => best_for(level) is none) }
