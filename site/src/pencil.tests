import random
import test_tabs { BrowserTab, css, open_tab, wait }
import ./helpers { cell, is_chosen, make_drops, margin, open_muted, text_of }

with test_tabs

const dice = "/?puzzle=dice&by=numbers"

// The row and column of each mark on a board of 3 by 3. Just those that show have to be spoken.
fn marked(tab: BrowserTab) -> List<Text> {
  var found = List<Text>()
  for row in 0..3 {
    for column in 0..3 {
      place = "translate({100 * column + 50} {100 * row + 50})"
      is_shown = tab.is_visible(css(".mark[transform='{place}']"))
      expect tab.name_of(cell(row, column)).ends_with(", marked") == is_shown
      if is_shown { found.push("{row}{column}") }
    }
  }

  found
}

test "the pencil marks cells, even under glass, and only a reload forgets them" {
  tab = open_muted(dice)
  tab.press("p")
  for at in [0, 1, 2, 2] { tab.click(cell(at, at)) }
  expect marked(tab) == ["00", "11"] and is_chosen(tab, "Pencil")
  expect text_of(tab, "#drops") == "0"
    and tab.is_disabled("Undo")
    and margin(tab, "left") == "0 7 7"
  tab.press("p")
  make_drops(tab, "20↑")
  expect margin(tab, "left") == "4 3 3" and marked(tab) == ["00", "11"]
  for button in ["Undo", "Redo", "Restart"] {
    tab.click(button)
    expect marked(tab) == ["00", "11"]
  }

  tab.press("p")
  tab.click("Hint")
  expect not is_chosen(tab, "Pencil")
  tab.reload()
  expect marked(tab).is_empty()
}

test "switching or leaving forgets the marks, and Picture has no pencil" {
  tab = open_muted(dice)
  tab.click("Pencil")
  tab.click(cell(0, 0))
  tab.click("Puzzles")
  tab.back()
  expect marked(tab).is_empty() and not is_chosen(tab, "Pencil")

  tab.click("Pencil")
  tab.click(cell(0, 0))
  tab.click("Picture")
  tab.press("p")
  tab.click(cell(2, 2))
  expect marked(tab).is_empty() and not tab.is_visible("Pencil") and text_of(tab, "#drops") == "1"
  tab.click("Numbers")
  expect marked(tab).is_empty() and not is_chosen(tab, "Pencil")
}

test "no carry is previewed while the pencil is on, and Enter marks too" {
  tab = open_muted(dice)
  tab.hover(cell(2, 1))
  expect tab.count(css(".preview")) == 1 and text_of(tab, ".tape h2") == "If you drop here"
  tab.press("p")
  expect tab.count(css(".preview")) == 0 and text_of(tab, ".tape h2") == "The tape"
  tab.press_in(cell(2, 1), "enter")
  expect marked(tab) == ["21"]
}

test "a hint that names no drop leaves the pencil on" {
  tab = open_muted("/?puzzle=heart&by=numbers")
  make_drops(tab, "00←")
  tab.press("p")
  tab.press("h")
  tab.click("Take back 1 drop")
  expect is_chosen(tab, "Pencil")
}

test "marks cost no stars, and a finished picture neither shows nor takes them" {
  tab = open_muted(dice)
  tab.press("p")
  tab.click(cell(0, 1))
  tab.press("p")
  make_drops(tab, "20↑ 20← 22↑ 21→")
  expect tab.count(css(".finish .earned")) == 3 and marked(tab).is_empty()

  // The first P does nothing, so Redo finishes the picture with the pencil on.
  for key in ["p", "z", "p", "y"] { tab.press(key) }
  tab.click(cell(2, 2))
  tab.click("Play again")
  expect marked(tab) == ["01"] and is_chosen(tab, "Pencil")
}

test "a game goes just the same with any use of the pencil, even in mid-ripple, as with none" {
  set_time_limit(120s)
  (tab, plain) = (open_muted(dice), open_tab(dice))
  var rng = random.new(each(0..3)), expected = Set<Text>()
  for _ in 0..40 {
    (row, column) = (rng.below(3), rng.below(3))
    if rng.chance(0.4) {
      tab.press("p")
      tab.click(cell(row, column))
      tab.press("p")
      mark = "{row}{column}"
      if expected.has(mark) { expected.swap_remove(mark) } else { expected.add(mark) }
    } else {
      key = ["w", "a", "s", "d", "z", "y", "r"][rng.below(7)]
      for either in [tab, plain] {
        either.click(cell(2, column))
        either.press(key)
      }
    }

    if rng.chance(0.6) { continue }
    wait(5s)
    game = ".digit, #drops, .ledger, button:disabled"
    expect text_of(tab, game) == text_of(plain, game) and Set.of(marked(tab)) == expected
  }

  expect tab.stored_keys(:local) == ["carry-the-one.sound"]
}

test "with the pencil, a drag marks the cell where it began, and chooses the direction" {
  tab = open_muted("/?puzzle=heart&by=numbers")
  tab.click("Pencil")
  tab.drag(cell(5, 6), cell(4, 6))
  expect tab.count(css(".mark")) == 1 and tab.name_of(cell(5, 6)).ends_with(", marked")
  expect is_chosen(tab, "Carry up")
  expect text_of(tab, ".ledger h2") == "Ledger, carrying up" and text_of(tab, "#drops") == "0"
}
