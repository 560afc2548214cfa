import test_tabs { css, open_tab }
import ./helpers { make_drops, mode_of, open_muted, text_of }

with test_tabs

test "every level can be played to par, from the first to the last" {
  set_time_limit(120s)
  tab = open_muted("/")
  for level in levels.all {
    expect text_of(tab, "h1") == level.picture.title and text_of(tab, "#drops") == "0"
    make_drops(tab, level.solution)
    expect text_of(tab, "#verdict") == "Drawn in {level.par()} drops, right on par!"
    tab.click(css(".finish a"))
  }

  expect text_of(tab, "#tally") == "20 of 20 drawn, 60 of 60 stars"
}

test "the best score is kept through a worse game and a reload" {
  tab = open_tab("/")
  make_drops(tab, "00← 00← 23← 46← 56←")
  expect text_of(tab, "#verdict") == "Drawn in 5 drops, 2 over par."
  expect tab.count(css(".finish .earned")) == 2
  tab.click("Play again")
  make_drops(tab, "00← 00← 00← 00← 23← 46← 56←")
  expect tab.count(css(".finish .earned")) == 1
  tab.reload()
  expect text_of(tab, "h1") == "Gem"
  tab.click("Puzzles")
  expect text_of(tab, "#tally") == "1 of 20 drawn, 2 of 60 stars"
  expect text_of(tab, ".drawn strong") == "Heart"
}

test "a finished picture takes no more drops" {
  tab = open_tab("/")
  make_drops(tab, "23← 46← 56← 00←")
  expect text_of(tab, "#drops") == "3" and tab.is_focused("Next puzzle")
}

test "two tabs keep each other's scores" {
  (first, second) = (open_tab("/"), open_tab("/?puzzle=tick"))
  make_drops(first, "23← 46←")
  make_drops(second, "21↑ 25↓")
  make_drops(first, "56←")
  second.click("Puzzles")
  expect text_of(second, ".drawn strong") == "Heart | Tick"
}

test "a wrong address is explained, and unreadable scores count as none" {
  tab = open_tab("/?puzzle=unicorn")
  tab.store(:local, "carry-the-one.scores", "nonsense")
  expect tab.is_visible("There's no puzzle by that name.")
  tab.click("Choose a puzzle")
  expect text_of(tab, "#tally") == "0 of 20 drawn, 0 of 60 stars"
}

test "a better score replaces a worse one" {
  tab = open_muted("/")
  make_drops(tab, "00← 00← 23← 46← 56←")
  tab.click("Play again")
  make_drops(tab, "23← 46← 56←")
  tab.click("Puzzles")
  expect text_of(tab, "#tally") == "1 of 20 drawn, 3 of 60 stars"
}

test "the gallery shows a level's start until it's drawn, and then its picture" {
  tab = open_muted("/?gallery")
  card = `a[href$="tick"]`
  expect tab.count(css("{card} .on")) == 14
  tab.click(css(card))
  make_drops(tab, "21↑ 25↓")
  tab.click("Puzzles")
  expect tab.count(css("{card} .on")) == 6
}

test "scores that were saved before Numbers are Picture's, and each mode keeps its own" {
  tab = open_muted("/?gallery")
  tab.store(:local, "carry-the-one.scores", `{"best":{"heart":3}}`)
  tab.reload()
  card = `a[href*="heart"]`
  expect text_of(tab, "#tally") == "1 of 20 drawn, 3 of 60 stars"
  expect tab.count(css("{card} .on")) == 27
  tab.click("Numbers")
  expect text_of(tab, "#tally") == "0 of 20 drawn, 0 of 60 stars"
  expect tab.count(css("{card} .on")) == 29

  tab.click(css(card))
  make_drops(tab, "00← 00← 23← 46← 56←")
  expect tab.count(css(".finish .earned")) == 2 and tab.count(css(".wheel.wanted")) == 27
  tab.click("Next puzzle")
  expect tab.address() == "/?puzzle=gem&by=numbers"
  tab.visit("/?by=numbers")
  expect text_of(tab, "h1") == "Gem" and mode_of(tab) == "Numbers"

  tab.click("Puzzles")
  expect text_of(tab, "#tally") == "1 of 20 drawn, 2 of 60 stars"
  expect tab.count(css("{card} .on")) == 27 and tab.count(css("{card} .earned")) == 2
  tab.click("Picture")
  expect text_of(tab, "#tally") == "1 of 20 drawn, 3 of 60 stars"
}

test "each mode resumes at its own level, but a switch there stays on the same one" {
  tab = open_muted("/")
  make_drops(tab, "23← 46← 56←")
  expect tab.stored(:local, "carry-the-one.scores") == `{"best":{"heart":3}}`
  tab.visit("/?by=numbers")
  expect text_of(tab, "h1") == "Heart"
  tab.click(css("a.name"))
  expect text_of(tab, "h1") == "Heart"
  tab.visit("/")
  expect text_of(tab, "h1") == "Gem"
  tab.click("Numbers")
  expect text_of(tab, "h1") == "Gem" and tab.address() == "/?puzzle=gem&by=numbers"
}

test "tabs that play in both modes at once keep the best score of each" {
  (best, worse) = (open_muted("/?by=numbers"), open_tab("/?by=numbers"))
  other = open_tab("/?puzzle=tick")
  make_drops(worse, "00← 00← 23← 46←")
  make_drops(best, "23← 46← 56←")
  make_drops(other, "21↑ 25↓")
  make_drops(worse, "56←")
  for (tab, drawn) in [(worse, "Heart"), (other, "Tick")] {
    tab.click("Puzzles")
    expect text_of(tab, "#tally, .drawn strong") == "1 of 20 drawn, 3 of 60 stars | {drawn}"
  }
}
