import test_tabs { open_tab }
import ./helpers { follow_hints, margin, text_of }

with test_tabs

test "a lucky puzzle survives a reload, can be solved, and leads to another" {
  tab = open_tab("/?gallery")
  tab.click("Tricky")
  first = margin(tab, "left")
  tab.reload()
  expect margin(tab, "left") == first
  follow_hints(tab, 5)
  expect text_of(tab, "#verdict") == "Drawn in 5 drops, right on par!"
  tab.click("Another one")
  expect margin(tab, "left") != first and text_of(tab, "#drops") == "0"
  tab.back()
  expect margin(tab, "left") == first
  tab.back()
  expect text_of(tab, "h1") == "Puzzles"
}
