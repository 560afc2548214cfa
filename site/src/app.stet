import site
import ./play { Play }
import ./rules/levels

const config = site.Config { base: "./" }

view Page() {
  level = levels.all[0]

  <Play puzzle={level.puzzle()} caption={level.chapter.title} tip={level.tip}/>
}
