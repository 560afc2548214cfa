// Chooses the screen by the query string, so that any static host can serve the page.
import router
import site
import ./campaign { LevelScreen, Resume }
import ./gallery { Gallery }
import ./lucky_dip { LuckyDip }
import ./mode { Mode, mode_in_address }
import ./no_puzzle { NoPuzzle, damaged_link }
import ./rules/levels
import ./rules/lucky { Difficulty }
import ./shared { SharedPuzzle }
import ./sound { Speaker, WebAudio }
import ./workshop/workshop { Workshop }

const config = site.Config { base: "./" }

with Speaker = WebAudio {}

// Every screen starts over when the mode in the address changes.
view Page() {
  if opens_workshop() {
    <Workshop key={mode_in_address()}/>
  } else if mode_in_address() is some(mode) {
    <ScreenInMode key={mode} mode={mode}/>
  } else {
    <NoPuzzle mode={:picture} reason={damaged_link}/>
  }
}

// The workshop has no mode, so it opens even if the address has a damaged one. It gives way only to
// a link to a puzzle whose mode can be read.
fn opens_workshop() -> Bool {
  names_puzzle = ["puzzle", "lucky", "shared"].any(name => router.query(name) is not none)
  router.query("workshop") is not none and not (names_puzzle and mode_in_address() is not none)
}

view ScreenInMode(mode: Mode) {
  if router.query("puzzle") is some(name) {
    if levels.all.find_where(level => level.picture.name == name) is some(index) {
      <LevelScreen key={index} mode={mode} index={index}/>
    } else {
      <NoPuzzle mode={mode} reason="There's no puzzle by that name."/>
    }
  } else if router.query("lucky") is some(name) {
    if Difficulty.from_name(name) is some(difficulty) {
      <LuckyDip key={difficulty} mode={mode} difficulty={difficulty}/>
    } else {
      <NoPuzzle mode={mode} reason={damaged_link}/>
    }
  } else if router.query("shared") is some(code) {
    <SharedPuzzle key={code} mode={mode} title={router.query("title") else ""} code={code}/>
  } else if router.query("gallery") is not none {
    <Gallery mode={mode}/>
  } else {
    <Resume mode={mode}/>
  }
}
