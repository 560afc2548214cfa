import test_tabs { BrowserTab, css, wait }
import ../helpers { cell, goals, make_drops, margin, open_muted, text_of }

with test_tabs

// The goals that have a check mark.
fn met(tab: BrowserTab, side: Str) -> Text {
  tab.texts(css(".margin-{side} .met .check + text")).join(" ")
}

test "every margin has its goals, and those that are met have a check mark" {
  tab = open_muted("/?puzzle=heart&by=numbers")
  sides = ["left", "right", "up", "down"]
  expect sides.map(side => goals(tab, side))
    == ["54 127 127 62 28 8", "54 127 127 62 28 8", "24 60 62 31 62 60 24", "6 15 31 62 31 15 6"]
  expect sides.map(side => met(tab, side)) == ["54 127 62", "54 127 62", "24 60 62", "6 15 31"]
  make_drops(tab, "46←")
  expect met(tab, "left") == "54 127 62 28" and met(tab, "right") == "54 127 62 28"
  expect tab.count(css(".check")) == 14
  tab.click("Picture")
  expect tab.count(css(".goal")) == 0
}

test "lucky and shared puzzles have goals too" {
  tab = open_muted("/?lucky=gentle&number=7&by=numbers")
  expect margin(tab, "left") == "31 30 16 20 28 15" and goals(tab, "left") == "31 10 4 4 14 31"
  tab.visit("/?shared=011-100..2-02l-10d&by=numbers")
  expect (goals(tab, "left"), goals(tab, "up"), goals(tab, "right")) == ("4 0", "2 0 0", "1 0")
  tab.visit("/?shared=011-100..2-00l-11l&by=numbers")
  expect (goals(tab, "left"), goals(tab, "up")) == ("7 6", "3 3 2")
}

test "a goal is met just while the displayed total equals it, even in mid-ripple" {
  // The goal is 4, which the first drop's ripple passes on its way from 5 to 6.
  tab = open_muted("/?shared=101..1-02r&by=numbers")
  tab.click(cell(0, 2))
  wait(60ms)
  expect (margin(tab, "left"), met(tab, "left")) == ("4", "4")
  wait(120ms)
  expect (margin(tab, "left"), met(tab, "left")) == ("6", "")
}

test "a screen reader hears each total with its goal, and the count of met goals after each drop" {
  tab = open_muted("/?puzzle=heart&by=numbers")
  row = css(`.margin-right [aria-label^="Row 5"]`)
  expect tab.name_of(row) == "Row 5: total 108, goal 28, not met"
  expect text_of(tab, ".notice") == "12 of 26 goals met after 0 drops."
  make_drops(tab, "46←")
  expect tab.name_of(row) == "Row 5: total 28, goal 28, met"
  expect text_of(tab, ".notice") == "14 of 26 goals met after 1 drop."
  make_drops(tab, "23← 56←")
  expect text_of(tab, ".notice") == "26 of 26 goals met. Drawn in 3 drops, right on par!"
}
