// Every level, as its scrambled start until it has been drawn.
import ./commands { puzzle_commands }
import ./frame { Frame }
import ./mode { Mode, ModeSwitch }
import ./progress
import ./rules/levels { Chapter, Level }
import ./rules/lucky { Difficulty }
import ./rules/puzzle { stars_for }
import ./rules/sketch
import ./stars { StarRow }
import ./thumbnail { Thumbnail }

pub view Gallery(mode: Mode) {
  drawn = levels.all.count(level => progress.best_for(mode, level) is not none)
  earned = levels.all.sum(level => stars_of(mode, level))

  <Frame title="Puzzles" mode={mode} keys={puzzle_commands(mode)}>
    <main class="gallery">
      <header>
        <h1>"Puzzles"</h1>
        <p id="tally">
          "{drawn} of {levels.all.size} drawn, {earned} of {3 * levels.all.size} stars"
        </p>
        <ModeSwitch mode={mode} address="?gallery"/>
      </header>
      for chapter in Chapter.all {
        <section>
          <h2 class="eyebrow">{chapter.title}</h2>
          for level in levels.all if level.chapter == chapter key level.picture {
            <Card mode={mode} level={level}/>
          }
        </section>
      }
      <section class="lucky">
        <h2 class="eyebrow">"Lucky dip"</h2>
        <div>
          <p>"Have the machine lay out a new board, as often as you like."</p>
          <div class="row">
            for difficulty in Difficulty.all {
              <a class="button" href={mode.link("?lucky={difficulty.name}")}>{difficulty.title}</a>
            }
          </div>
        </div>
      </section>
    </main>
  </Frame>
}

view Card(mode: Mode, level: Level) {
  earned = stars_of(mode, level)
  shown = if earned > 0 { level.picture.sketch } else { level.start[..] }

  <a class="level" class.drawn={earned > 0} href={mode.link("?puzzle={level.picture.name}")}>
    <span class="picture" aria-hidden="true">
      <Thumbnail
        grid={sketch.grid_of(shown)}
        lit={sketch.lights(shown)}
        label={level.picture.title}
      />
    </span>
    <strong>{level.picture.title}</strong>
    <StarRow earned={earned}/>
  </a>
}

fn stars_of(mode: Mode, level: Level) -> Int {
  best = progress.best_for(mode, level) else return 0
  stars_for(best, level.par())
}
