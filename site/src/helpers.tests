import test_tabs { BrowserTab, css, open_tab, wait }
import ./rules/sketch

// With no sound, a test can stay in the simulated browser.
pub fn open_muted(address: Str) -> BrowserTab {
  tab = open_tab(address)
  tab.click("Sound")
  tab
}

pub fn cell(row: Int, column: Int) -> Text { css("#cell-{row}-{column}") }

// The digits that the wheels show, with a space between rows.
pub fn digits(tab: BrowserTab, width: Int) -> Text {
  tab.texts(css(".digit")).chunks(width).map(row => row.join("")).join(" ")
}

pub fn margin(tab: BrowserTab, side: Str) -> Text {
  tab.texts(css(".margin-{side} > text")).join(" ")
}

pub fn goals(tab: BrowserTab, side: Str) -> Text {
  tab.texts(css(".margin-{side} .goal text")).join(" ")
}

pub fn text_of(tab: BrowserTab, selector: Str) -> Text { tab.texts(css(selector)).join(" | ") }

// Makes drops that are written as in a level's solution, and waits for the last ripple.
pub fn make_drops(tab: BrowserTab, drops: Str) {
  for drop in sketch.drops(drops) {
    tab.click("Carry {drop.heading.name}")
    tab.click(cell(drop.cell.row, drop.cell.column))
  }

  wait(5s)
}

// Asks for a hint and presses the cell that it marks, this many times.
pub fn follow_hints(tab: BrowserTab, count: Int) {
  for _ in 0..count {
    tab.click("Hint")
    tab.click(cell(beacon_index(tab, "y"), beacon_index(tab, "x")))
  }

  wait(10s)
}

fn beacon_index(tab: BrowserTab, axis: Str) -> Int {
  position = tab.attribute(css(".beacon rect"), axis)?.to_int() else panic("no cell is marked")
  position / 100
}
