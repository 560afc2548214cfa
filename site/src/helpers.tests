import test_tabs { BrowserTab, css }

pub fn cell(row: Int, column: Int) -> Text { css("#cell-{row}-{column}") }

// The digits that the wheels show, with a space between rows.
pub fn digits(tab: BrowserTab, width: Int) -> Text {
  tab.texts(css(".digit")).chunks(width).map(row => row.join("")).join(" ")
}

pub fn margin(tab: BrowserTab, side: Str) -> Text {
  tab.texts(css(".margin-{side} text")).join(" ")
}

pub fn text_of(tab: BrowserTab, selector: Str) -> Text { tab.texts(css(selector)).join(" | ") }
