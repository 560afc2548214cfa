// Where the page's name in the header leads, which frame.stet, mode.stet and campaign.stet decide.
import random
import test_tabs { css, open_tab }
import ./helpers { make_drops, mode_of, open_muted, text_of }
import ./mode { Mode }
import ./rules/levels

with test_tabs

test "the page's name keeps Numbers, and doesn't give Heart's picture away" {
  tab = open_tab("/?{each("puzzle=gem", "gallery", "puzzle=unicorn")}&by=numbers")
  tab.click("Carry the One")
  expect tab.address() == "/?by=numbers"
  expect text_of(tab, "h1") == "Heart" and mode_of(tab) == "Numbers"
  expect tab.count(css(".wanted, .stray, .target")) == 0
}

test "from Picture or the workshop, the page's name leads to Picture" {
  tab = open_tab("/?{each("puzzle=gem", "workshop", "workshop&by=numbers")}")
  tab.click("Carry the One")
  expect tab.address() == "/"
  expect text_of(tab, "h1") == "Heart" and mode_of(tab) == "Picture"
  expect tab.is_visible(css(".target")) and tab.count(css(".wanted")) > 0
}

test "on the front page, the name leaves a game as it is until it's won, and then moves on" {
  (address, mode) = each(("/?by=numbers", "Numbers"), ("/", "Picture"))
  tab = open_muted(address)
  make_drops(tab, "23←")
  tab.click("Carry the One")
  expect text_of(tab, "h1, #drops") == "Heart | 1" and mode_of(tab) == mode
  make_drops(tab, "46← 56←")
  expect text_of(tab, "h1, #drops") == "Heart | 3" and mode_of(tab) == mode
  expect tab.is_visible("Next puzzle")
  tab.click("Carry the One")
  expect text_of(tab, "h1, #drops") == "Gem | 0" and mode_of(tab) == mode
  expect tab.address() == address
}

type Errand = waste_drops | win | win_elsewhere | leave | press_name

test "whatever has been won, and wherever, the name opens the first level that's not yet drawn" {
  set_time_limit(120s)
  seed = each(0..4)
  mode = Mode.all[seed % 2]
  (tab, other) = (open_muted("/?gallery"), open_tab("/?gallery"))

  // Only three levels are left, so that the game reaches the gallery.
  slot = if mode == :numbers { "number-scores" } else { "scores" }
  scores = levels.all[3..].map(level => "\"{level.picture.name}\":9").join(",")
  tab.store(:local, "carry-the-one.{slot}", "\{\"best\":\{{scores}}}")
  tab.visit(if mode == :numbers { "/?by=numbers" } else { "/" })

  // The level that's showing, and whether it's on the front page.
  var shown: Int? = 0, is_in_front = true, undrawn: List<Int> = [0, 1, 2]
  var rng = random.new(seed)
  for _ in 0..24 {
    (errand, any_level) = (Errand.all[rng.below(Errand.all.size)], rng.below(3))
    address = "/{mode.link("?puzzle={levels.all[any_level].picture.name}")}"
    match errand {
      :waste_drops | :win => {
        at = shown else continue
        tab.press("r")
        make_drops(tab, if errand == :win { levels.all[at].solution } else { "00←" })
        if errand == :win { undrawn.retain(it => it != at) }
      }
      :win_elsewhere => {
        other.visit(address)
        make_drops(other, levels.all[any_level].solution)
        undrawn.retain(it => it != any_level)
      }
      :leave => {
        tab.visit(address)
        shown = any_level
        is_in_front = false
      }
      :press_name => {
        goes_on = is_in_front and shown == undrawn.first()
        drops = if goes_on { text_of(tab, "#drops") } else { "0" }
        tab.click("Carry the One")
        shown = undrawn.first()
        is_in_front = true
        if shown is not none { expect text_of(tab, "#drops") == drops }
      }
    }

    expect text_of(tab, "h1") == (shown.map(at => levels.all[at].picture.title) else "Puzzles")
    expect mode_of(tab) == mode.title
  }
}
