import test_tabs { css, open_tab }
import ./helpers { follow_hints, is_chosen, make_drops, margin, mode_of, open_muted, text_of }

with test_tabs

const puzzles = [
  "/?puzzle=arrow",
  "/?lucky=gentle&number=7",
  "/?shared=011-100..2-02l-10d",
  "/?title=A%26by%3Db&shared=011-100..2-00l-11l",
]

test "switching starts the same puzzle afresh, and the address holds the mode" {
  address = puzzles[each(0..puzzles.size)]
  tab = open_muted(address)
  start = text_of(tab, "h1, #drops, #par, .digit")
  expect mode_of(tab) == "Picture"
  for (mode, ending) in [("Numbers", "&by=numbers"), ("Picture", "")] {
    make_drops(tab, "11← 11←")
    tab.click("Undo")
    tab.click(mode)
    expect tab.address() == address + ending and mode_of(tab) == mode and tab.is_focused(mode)
    expect text_of(tab, "h1, #drops, #par, .digit") == start
    expect tab.is_disabled("Undo") and tab.is_disabled("Redo")
  }
}

test "switching is no step for Back" {
  tab = open_tab("/?gallery")
  tab.click(css(`a[href$="gem"]`))
  tab.click("Numbers")
  expect tab.address() == "/?puzzle=gem&by=numbers"
  tab.back()
  expect text_of(tab, "h1") == "Puzzles" and mode_of(tab) == "Picture"
  expect tab.address() == "/?gallery"
}

test "choosing the mode that's already on loses nothing" {
  tab = open_muted("/")
  make_drops(tab, "56←")
  tab.click("Picture")
  expect text_of(tab, "#drops") == "1" and tab.address() == "/"
}

test "any other mode is a damaged link" {
  screen = each(
    "",
    "gallery&",
    "puzzle=heart&",
    "lucky=gentle&",
    "shared=011-100..2-02l-10d&",
    "shared=011-100..2-00l-11l&",
  )
  address = "/?{screen}by={each("num", "", "picture", "Numbers")}"
  tab = open_tab(address)
  expect tab.has_text(css("main"), "This link is damaged.") and tab.count(css(".machine")) == 0
  expect tab.address() == address
}

test "the workshop has no mode" {
  tab = open_tab("/?workshop&by={each("numbers", "num")}")
  expect text_of(tab, "h1") == "Workshop" and mode_of(tab) == ""
}

test "an address that names the workshop and a puzzle opens the puzzle, unless its mode is damaged" {
  (screen, title) = each(
    ("puzzle=gem", "Gem"),
    ("lucky=gentle&number=7", "Hourglass"),
    ("shared=00..1-01l", "Untitled"),
    ("gallery", "Workshop"),
  )
  tab = open_tab("/?workshop&{screen}")
  expect text_of(tab, "h1") == title
  tab.visit("/?workshop&{screen}&by=num")
  expect text_of(tab, "h1") == "Workshop"
}

test "the workshop starts over when its address loses a mode, as any screen does" {
  (ending, goes_on) = each(("", true), ("&by=numbers", false), ("&by=num", false))
  tab = open_muted("/?workshop{ending}")
  for label in ["Carry up", "Run motor", "Workshop"] { tab.click(label) }
  expect is_chosen(tab, "Carry up") == goes_on and tab.is_visible("Stop motor") == goes_on
}

test "a lucky dip is the same in Numbers, and its copied link and the next one keep the mode" {
  tab = open_muted("/?lucky=gentle&number=7&by=numbers")
  expect text_of(tab, "h1, #par") == "Hourglass | 3" and margin(tab, "left") == "31 30 16 20 28 15"
  tab.click("Copy link")
  expect tab.copied()?.ends_with("/?lucky=gentle&number=7&by=numbers") == true
  follow_hints(tab, 3)
  tab.click("Another one")
  expect mode_of(tab) == "Numbers" and text_of(tab, "#drops") == "0"
}

test "the links to the gallery and to lucky dips keep the mode" {
  (mode, ending) = each(("Numbers", "&by=numbers"), ("Picture", ""))
  tab = open_muted("/?puzzle=unicorn{ending}")
  for link in ["Choose a puzzle", "Gentle", "Puzzles", "Lucky dip", "Puzzles"] {
    tab.click(link)
    expect (link, mode_of(tab)) == (link, mode)
  }

  tab.click(css(`a[href*="invader"]`))
  follow_hints(tab, 7)
  tab.click("See your pictures")
  expect tab.address() == "/?gallery{ending}"
}
