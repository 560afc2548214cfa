import test_tabs { open_tab }
import ./helpers { make_drops, text_of }

with test_tabs

test "a hint for a dark cell names no direction, and one after a wasted drop says that par is lost" {
  tab = open_tab("/")
  tab.click("Sound")
  tab.click("Hint")
  expect text_of(tab, ".notice") == "Light row 3, column 4."
  make_drops(tab, "00←")
  tab.click("Hint")
  expect text_of(tab, ".notice") == "Par looks out of reach from here. Take back 1 drop"
}

test "a hint whose search gave up says so, and still offers a way back" {
  set_time_limit(120s)
  tab = open_tab("/?lucky=fiendish&number=9")
  tab.click("Sound")
  make_drops(tab, "03←")
  tab.click("Hint")
  expect text_of(tab, ".notice")
    == "The machine can't tell if par is still in reach. Take back 1 drop"
  tab.click("Take back 1 drop")
  expect text_of(tab, "#drops") == "0" and not tab.is_visible("Take back 1 drop")
}
