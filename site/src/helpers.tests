import json
import test_tabs { BrowserTab, css, open_tab, wait }
import ./rules/sketch

// With no sound, a test can stay in the simulated browser. Its other tabs are then muted too.
pub fn open_muted(address: Str, browser: Str = "tab") -> BrowserTab {
  tab = open_tab(address, browser: browser)
  tab.click("Sound")
  tab
}

// Opens the workshop, presses Blank and chooses a tool.
pub fn open_blank(tool: Str = "Drop", has_sound: Bool = false) -> BrowserTab {
  tab = if has_sound { open_tab("/?workshop") } else { open_muted("/?workshop") }
  for label in ["Blank", tool] { tab.click(label) }
  tab
}

// This is spelled apart from the page's own, since people's browsers hold their boards under it.
pub const workshop_key = "carry-the-one.workshop"

// Saves a design's code as the workshop's board, and `steps` after it, as another tab would.
pub fn save_board(tab: BrowserTab, code: Str, steps: Str = "", is_heard: Bool = true) {
  tab.store(:local, workshop_key, json.encode<Text>(code) + steps, is_heard: is_heard)
}

// The code of a workshop board that has no pipes, and whose rows are all the same.
pub fn every_row(row: Str) -> Text { "{List.filled(7, row).join("-")}." }

pub fn cell(row: Int, column: Int) -> Text { css("#cell-{row}-{column}") }

// The digits that the wheels show, with a space between rows.
pub fn digits(tab: BrowserTab, width: Int) -> Text {
  tab.texts(css(".digit")).chunks(width).map(row => row.join("")).join(" ")
}

pub fn margin(tab: BrowserTab, side: Str) -> Text {
  tab.texts(css(".margin-{side} > text")).join(" ")
}

pub fn goals(tab: BrowserTab, side: Str) -> Text {
  tab.texts(css(".margin-{side} .goal text")).join(" ")
}

pub fn text_of(tab: BrowserTab, selector: Str) -> Text { tab.texts(css(selector)).join(" | ") }

pub fn is_chosen(tab: BrowserTab, button: Str) -> Bool {
  tab.attribute(button, "aria-pressed") == "true"
}

pub fn mode_of(tab: BrowserTab) -> Text { text_of(tab, `.modes [aria-pressed="true"]`) }

// Makes drops that are written as in a level's solution, and waits for the last ripple.
pub fn make_drops(tab: BrowserTab, drops: Str) {
  for drop in sketch.drops(drops) {
    tab.click("Carry {drop.heading.name}")
    tab.click(cell(drop.cell.row, drop.cell.column))
  }

  wait(5s)
}

// Asks for a hint and presses the cell that it marks, this many times.
pub fn follow_hints(tab: BrowserTab, count: Int) {
  for _ in 0..count {
    tab.click("Hint")
    tab.click(cell(beacon_index(tab, "y"), beacon_index(tab, "x")))
  }

  wait(10s)
}

fn beacon_index(tab: BrowserTab, axis: Str) -> Int {
  position = tab.attribute(css(".beacon rect"), axis)?.to_int() else panic("no cell is marked")
  position / 100
}
