import test_tabs { css, open_tab }
import ./helpers { cell, text_of }

with test_tabs

test "the tape says when a carry goes round a bend, and names each line that it runs along" {
  tab = open_tab("/?puzzle=tick")
  tab.click("Carry up")
  tab.hover(cell(2, 1))
  expect text_of(tab, ".sum h3") == "Column 2 ↑ | Row 2 → | Column 4 ↓"
  expect tab.texts(css(".sum p")) == [
    "01101 13",
    "+ 00100 4",
    "= 10001 17",
    "16 goes round the bend, leaving 1",
    "44 + 4 = 48",
    "16 goes round the bend, leaving 32",
    "20 + 4 = 24",
  ]
}

test "the tape follows a carry that crosses its own path" {
  tab = open_tab("/?shared=590-911-010..1-22l")
  tab.hover(cell(1, 2))
  expect text_of(tab, ".sum h3") == "Row 2 ← | Column 1 ↑ | Row 1 → | Column 2 ↓"
  expect tab.texts(css(".sum p")).last() == "4 + 2 = 6"
}

test "the tape says so when a bend turns a carry straight down a drain" {
  tab = open_tab("/?puzzle=music")
  tab.click("Carry down")
  tab.hover(cell(0, 0))
  expect text_of(tab, ".remark") == "8 goes round the bend and down the drain, leaving 48"
}

test "and when one turns it straight into a pipe" {
  tab = open_tab("/?shared=90-10-00.0l2l.1-21l")
  tab.click("Carry up")
  tab.hover(cell(1, 0))
  expect text_of(tab, ".sum h3") == "Column 1 ↑ | Row 3 →"
  expect text_of(tab, ".remark") == "8 goes round the bend and into the pipe, leaving 0"
}

test "the tape says what the one that leaves the spiral's bottom row is worth in the next line" {
  tab = open_tab("/?workshop")
  tab.hover(cell(6, 4))
  expect tab.texts(css(".remark")).first()
    == "128 goes round the bend, leaving 0. The carried one is worth 2 in column 1."
}
