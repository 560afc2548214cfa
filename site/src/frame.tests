import test_tabs { BrowserTab, css, open_tab }
import ./helpers { make_drops, open_muted, text_of }

with test_tabs

test "keys that are pressed while the help is open don't reach the game" {
  tab = open_tab("/")
  make_drops(tab, "56←")
  tab.click("How to play")
  expect tab.is_visible("Got it")
  tab.press("r")
  tab.press("escape")
  expect not tab.is_visible("Got it") and text_of(tab, "#drops") == "1"
}

test "sound stays off after a reload" {
  tab = open_tab("/")
  expect tab.attribute("Sound", "aria-pressed") == "true"
  tab.click("Sound")
  tab.reload()
  expect tab.attribute("Sound", "aria-pressed") == "false"
}

fn keys_in_help(tab: BrowserTab) -> List<Text> {
  tab.click("How to play")
  keys = tab.texts(css("dialog dd"))
  tab.click("Got it")
  keys
}

test "the help lists Restart and Hint on a puzzle, but not in the workshop" {
  expect keys_in_help(open_tab("/?puzzle=heart")).join("") == "AWSDZYRH"
  expect keys_in_help(open_tab("/?workshop")).join("") == "AWSDZY"
}

test "the help lists P only in Numbers" {
  tab = open_tab(each("/?by=numbers", "/?gallery&by=numbers"))
  expect keys_in_help(tab).join("") == "AWSDZYRHP"
  tab.click("Picture")
  expect keys_in_help(tab).join("") == "AWSDZYRH"
}

test "the help explains Numbers, and has samples of outlines and blue only in Picture" {
  (address, samples) = each(("/", 3), ("/?by=numbers", 0))
  tab = open_tab(address)
  tab.click("How to play")
  expect tab.has_text(css("dialog"), "In Numbers, the picture is hidden until you draw it.")
  expect tab.count(css("dialog .wanted, dialog .stray")) == samples
}

test "the help says that a held finger reads" {
  tab = open_tab(each("/", "/?workshop"))
  tab.click("How to play")
  expect tab.has_text(
    css("dialog"),
    "for half a second to read its sum on the tape, without dropping",
  )
}

test "on each screen that has a board, every key in the help does something" {
  tab = open_muted(each("/?puzzle=heart", "/?puzzle=heart&by=numbers", "/?workshop"))
  make_drops(tab, "56→")
  tab.hover("Sound")
  for key in keys_in_help(tab) {
    before = tab.screen()
    tab.press(key.lower_ascii())
    expect (key, tab.screen() != before) == (key, true)
  }
}

test "at 1280 by 800, all of the help is in view" {
  tab = open_tab("/?by=numbers")
  tab.resize(1280, 800)
  tab.click("How to play")
  (help, last) = (tab.bounding_box(css("dialog")), tab.bounding_box("Got it"))
  expect last.y + last.height + 16.0 < help.y + help.height
}
