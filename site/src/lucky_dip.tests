import test_tabs { css, open_tab }
import ./helpers { digits, follow_hints, margin, text_of }

with test_tabs

test "a lucky puzzle survives a reload, can be solved, and leads to another" {
  tab = open_tab("/?gallery")
  tab.click("Tricky")
  first = margin(tab, "left")
  tab.reload()
  expect margin(tab, "left") == first
  follow_hints(tab, 5)
  expect text_of(tab, "#verdict") == "Drawn in 5 drops, right on par!"
  tab.click("Another one")
  expect margin(tab, "left") != first and text_of(tab, "#drops") == "0"
  tab.back()
  expect margin(tab, "left") == first
  tab.back()
  expect text_of(tab, "h1") == "Puzzles"
}

// The page runs as JavaScript, so this pins what the rules' own tests can't.
test "a lucky link opens the puzzle that it always has, glass and all" {
  tab = open_tab("/?lucky=fiendish&number=99999")
  expect text_of(tab, "h1") == "House" and text_of(tab, "#par") == "7"
  expect tab.is_visible("Fiendish · No. 99999")
  expect digits(tab, 7) == "1110100 1111111 0101011 1101011 1101010 1111110"
  expect [".bend", ".pipe", ".glass"].map(part => tab.count(css(part))) == [6, 3, 5]
}

test "a lucky link that has picked up a full stop isn't swapped for another puzzle" {
  tab = open_tab("/?lucky=tricky&number=12.")
  expect text_of(tab, "h1") == "That doesn't add up"
}

test "a lucky link opens the puzzle that it names, or says that it's damaged, and is left as it is" {
  (name, number) = (each("gentle", "gent", "gentle)", ""), each("7", "-7", "7)", "seven", ""))
  address = "/?lucky={name}&number={number}"
  tab = open_tab(address)
  is_whole = name == "gentle" and number is "7" | "-7"
  expect text_of(tab, ".brief header p") == if is_whole { "Gentle · No. {number}" } else { "" }
  expect tab.has_text(css("main"), "This link is damaged.") == not is_whole
  expect tab.address() == address
}
