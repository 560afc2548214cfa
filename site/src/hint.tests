import test_tabs { BrowserTab, css, open_tab, wait }
import ./helpers { cell, follow_hints, make_drops, margin, open_muted, text_of }

with test_tabs

test "a hint names a drop, marks its cell and sets the direction, until a drop is made" {
  tab = open_tab("/?puzzle=tick")
  tab.click("Hint")
  expect text_of(tab, ".notice") == "Drop on row 3, column 2, and carry up."
  expect tab.count(css(`.beacon [x="106"][y="206"]`)) == 1
  tab.click(cell(2, 1))
  expect tab.count(css(".beacon")) == 0
  tab.press("h")
  tab.click(cell(2, 5))
  wait(3s)
  expect text_of(tab, "#verdict") == "Drawn in 2 drops, right on par!"
}

test "after a wrong turn, the hint offers to take back just the wasted drops" {
  tab = open_tab("/")
  make_drops(tab, "56← 00← 30← 40←")
  tab.click("Hint")
  tab.click("Take back 3 drops")
  expect margin(tab, "left") == "54 127 119 62 27 8" and text_of(tab, "#drops") == "1"
}

test "a hint for a dark cell names no direction, and one after a wasted drop says that par is lost" {
  tab = open_muted("/")
  tab.click("Hint")
  expect text_of(tab, ".notice") == "Light row 3, column 4."
  make_drops(tab, "00←")
  tab.click("Hint")
  expect text_of(tab, ".notice") == "Par looks out of reach from here. Take back 1 drop"
}

test "a hint whose search gave up says so, and still offers a way back" {
  set_time_limit(120s)
  tab = open_muted("/?lucky=fiendish&number=9")
  make_drops(tab, "03←")
  tab.click("Hint")
  expect text_of(tab, ".notice")
    == "The machine can't tell if par is still in reach. Take back 1 drop"
  tab.click("Take back 1 drop")
  expect text_of(tab, "#drops") == "0" and not tab.is_visible("Take back 1 drop")
}

fn hint(tab: BrowserTab) -> Text {
  tab.click("Hint")
  text_of(tab, ".notice")
}

// This first drop is a good one, though the puzzle's own solution begins differently.
fn open_with_accepted_drop() -> BrowserTab {
  tab = open_muted("/?lucky=fiendish&number=1")
  make_drops(tab, "40↓")
  expect hint(tab) == "Drop on row 1, column 7, and carry up."
  tab
}

test "after a slip, a hint keeps the drop that it had accepted, and leads on to par" {
  set_time_limit(120s)
  tab = open_with_accepted_drop()
  make_drops(tab, "31↓")
  expect hint(tab).ends_with(" Take back 1 drop")
  tab.click("Take back 1 drop")
  expect text_of(tab, "#drops") == "1"
  follow_hints(tab, 6)
  expect text_of(tab, "#verdict") == "Drawn in 7 drops, right on par!"
}

test "a hint takes back two slips, and after Restart it keeps no drop that wasn't accepted" {
  set_time_limit(120s)
  tab = open_with_accepted_drop()
  make_drops(tab, "31↓ 31↓")
  expect hint(tab).ends_with(" Take back 2 drops")
  tab.click("Restart")
  make_drops(tab, "31↓")
  expect hint(tab).ends_with(" Take back 1 drop")
}

test "an accepted drop is still kept after it has been undone and brought back" {
  set_time_limit(120s)
  tab = open_with_accepted_drop()
  for button in each(["Undo", "Redo"], ["Restart", "Undo"]) { tab.click(button) }
  make_drops(tab, "31↓")
  expect hint(tab).ends_with(" Take back 1 drop")
}
