import test_tabs { BrowserTab, css, wait }
import ./rules/sketch

pub fn cell(row: Int, column: Int) -> Text { css("#cell-{row}-{column}") }

// The digits that the wheels show, with a space between rows.
pub fn digits(tab: BrowserTab, width: Int) -> Text {
  tab.texts(css(".digit")).chunks(width).map(row => row.join("")).join(" ")
}

pub fn margin(tab: BrowserTab, side: Str) -> Text {
  tab.texts(css(".margin-{side} text")).join(" ")
}

pub fn text_of(tab: BrowserTab, selector: Str) -> Text { tab.texts(css(selector)).join(" | ") }

// Makes drops that are written as in a level's solution, and waits for the last ripple.
pub fn make_drops(tab: BrowserTab, drops: Str) {
  for drop in sketch.drops(drops) {
    tab.click("Carry {drop.heading.name}")
    tab.click(cell(drop.cell.row, drop.cell.column))
  }

  wait(5s)
}
