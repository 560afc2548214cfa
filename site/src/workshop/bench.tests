import test_tabs { BrowserTab, open_tab }
import ../helpers { cell, margin }

with test_tabs

// With no sound, a test can stay in the simulated browser.
fn open_to_paint() -> BrowserTab {
  tab = open_tab("/?workshop")
  for label in ["Sound", "Blank", "Paint"] { tab.click(label) }
  tab
}

test "a tab that was left open doesn't erase what was painted in another" {
  (left_open, other) = (open_to_paint(), open_tab("/?workshop"))
  other.click("Paint")
  for column in 0..7 { other.click(cell(2, column)) }
  other.close()
  left_open.click(cell(0, 6))
  left_open.reload()
  expect margin(left_open, "left") == "1 0 127 0 0 0 0"
}
