import test_tabs { BrowserTab, css, wait }
import ./helpers { cell, make_drops, margin, open_muted, text_of }

with test_tabs

fn entries(tab: BrowserTab) -> List<Text> { tab.texts(css(".ledger dd")) }

test "the ledger gives each line's gap in the chosen direction" {
  tab = open_muted("/?puzzle=heart&by=numbers")
  expect entries(tab) == ["met", "met", "119 + 8 = 127", "met", "27 + 1 = 28", "7 + 1 = 8"]
  expect text_of(tab, ".ledger dt") == "Row 1 | Row 2 | Row 3 | Row 4 | Row 5 | Row 6"
  tab.click("Carry right")
  expect entries(tab)[4] == "108 + 48 = 128 + 28"
  tab.click("Carry up")
  expect entries(tab)[3] == "22 + 9 = 31" and entries(tab)[5] == "63 + 61 = 64 + 60"
  expect text_of(tab, ".ledger h2, .ledger dt:last-of-type") == "Ledger, carrying up | Column 7"
  tab.click("Hint")
  expect text_of(tab, ".notice") == "Light row 3, column 4."
}

test "a gap ignores pipes, and Picture has no ledger" {
  tab = open_muted("/?puzzle=arrow&by=numbers")
  expect entries(tab)[..3] == ["15 + 1 = 16", "126 + 34 = 128 + 32", "met"]
  make_drops(tab, "11←")
  expect entries(tab)[..3] == ["met", "30 + 2 = 32", "met"]
  tab.click("Picture")
  expect margin(tab, "left") == "15 126 127 47 96" and tab.count(css(".wanted")) == 11
  expect tab.count(css(".ledger, .goal")) == 0
}

test "a line can roll over to a goal of nothing" {
  tab = open_muted("/?shared=011-100..2-02l-10d&by=numbers")
  expect entries(tab) == ["3 + 1 = 4", "4 + 4 = 8 + 0"]
}

test "the ledger follows a ripple, as the margin does" {
  tab = open_muted("/?puzzle=heart&by=numbers")
  tab.click(cell(5, 6))
  wait(60ms)
  for entry in ["6 + 2 = 8", "4 + 4 = 8", "0 + 8 = 8", "met"] {
    expect entries(tab)[5] == entry
    wait(120ms)
  }
}
