// The screens for the levels, which are played in order.
import ./frame
import ./gallery { Gallery }
import ./mode { Mode }
import ./play { Play }
import ./progress
import ./rules/levels

pub view LevelScreen(mode: Mode, index: Int) {
  level = levels.all[index]

  <Play
    puzzle={level.puzzle()}
    mode={mode}
    address="?puzzle={level.picture.name}"
    caption="{index + 1} of {levels.all.size} · {level.chapter.title}"
    tip={if mode == :numbers { level.numbers_tip else level.tip } else { level.tip }}
    on.solve={progress.record(mode, level, value)}
  >
    if levels.all.get(index + 1) is some(next) {
      <a class="button primary" href={mode.link("?puzzle={next.picture.name}")} autofocus>
        "Next puzzle"
      </a>
    } else {
      <a class="button primary" href={mode.link("?gallery")} autofocus>"See your pictures"</a>
    }
  </Play>
}

pub view Resume(mode: Mode) {
  // This doesn't follow the scores, so that a puzzle doesn't vanish at the moment that it's solved.
  var index = progress.first_unsolved(mode)

  task choose_again {
    restart on frame.name_presses

    @index = progress.first_unsolved(mode)
  }

  if @index is some(index) {
    <LevelScreen key={index} mode={mode} index={index}/>
  } else {
    <Gallery mode={mode}/>
  }
}
