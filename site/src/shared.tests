import test_tabs { css, open_tab, wait }
import ./helpers { cell, every_row, follow_hints, margin, save_board, text_of }

with test_tabs

test "a friend who follows the link draws the picture that was painted" {
  maker = open_tab("/?workshop")
  maker.click("Blank")
  expect maker.is_disabled("Scramble it")
  maker.click("Paint")
  for (row, column) in [(1, 1), (2, 4), (5, 6)] { maker.click(cell(row, column)) }
  maker.type("Name", "Dots & #dashes?")
  maker.click("Scramble it")

  maker.click("Copy link")
  link = maker.copied() else panic("nothing was copied")
  expect link.starts_with("http") and link.ends_with(maker.address())

  friend = open_tab(maker.address(), browser: "friend")
  expect text_of(friend, "h1") == "Dots & #dashes?"
  follow_hints(friend, 3)
  expect margin(friend, "left") == "0 32 4 0 0 1 0" and friend.is_visible("Make your own")
}

test "a board that's all glass makes no puzzle, and the page says so" {
  tab = open_tab("/?gallery")
  save_board(tab, every_row("3333333"))
  tab.click("Workshop")
  tab.click("Scramble it")
  expect tab.is_visible("The machine couldn't scramble that. Try it with less glass.")
}

test "a link to a board with a loop is never offered, and nor is a damaged one" {
  tab = open_tab("/?shared=48-80..1-00l")
  expect tab.count(css(".machine")) == 1 and text_of(tab, "h1") == "Untitled"
  tab.visit("/?shared=48-84..1-00l")
  expect tab.has_text(css("main"), "circle forever") and tab.count(css(".machine")) == 0
  tab.visit("/?shared=48-80..0")
  expect tab.is_visible("This link is damaged. It may have been cut short.")
}

test "a link's name may have 24 letters, and a longer or a blank one is Untitled" {
  longest = "abcdefghijklmnopqrstuvwx"
  (title, shown) = each((longest, longest), ("{longest}y", "Untitled"), ("%20%20", "Untitled"))
  tab = open_tab("/?title={title}&shared=00..1-01l")
  expect text_of(tab, "h1") == shown and text_of(tab, "#par") == "1"
  expect margin(tab, "left") == "0" and tab.count(css(".wanted")) == 1
}

test "a friend's par can be beaten" {
  tab = open_tab("/?shared=00..2-01l-01l")
  tab.click(cell(0, 0))
  wait(2s)
  expect text_of(tab, "#verdict") == "Drawn in 1 drop, 1 under par!"
}

test "the difficulty that's chosen sets the shared puzzle's par" {
  tab = open_tab("/?gallery")
  save_board(tab, every_row("0101010"))
  tab.click("Workshop")
  tab.type("Difficulty", "Tricky")
  tab.click("Scramble it")
  expect text_of(tab, "#par") == "5"
}
