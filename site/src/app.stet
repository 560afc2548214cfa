// Chooses the screen by the query string, so that any static host can serve the page.
import router
import site
import ./campaign { LevelScreen, Resume }
import ./frame { Frame }
import ./gallery { Gallery }
import ./rules/levels

const config = site.Config { base: "./" }

view Page() {
  if router.query("puzzle") is some(name) {
    if levels.all.find_where(level => level.picture.name == name) is some(index) {
      <LevelScreen key={index} index={index}/>
    } else {
      <NoPuzzle reason="There's no puzzle by that name."/>
    }
  } else if router.query("gallery") is not none {
    <Gallery/>
  } else {
    <Resume/>
  }
}

view NoPuzzle(reason: Str) {
  <Frame title="No such puzzle">
    <main class="flow narrow">
      <h1>"That doesn't add up"</h1>
      <p>{reason}</p>
      <p><a class="button primary" href="?gallery">"Choose a puzzle"</a></p>
    </main>
  </Frame>
}
