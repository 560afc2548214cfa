import test_tabs { open_tab }
import ./helpers { make_drops, text_of }

with test_tabs, Speaker = Earpiece {}

type Earpiece {}

Earpiece is Speaker {
  fn play(self, _hertz: F64, _seconds: F64, _delay: F64) {}
}

// The pitch of every note so far, in hertz.
fn heard() -> Text {
  Speaker.play.calls.map(call => call.args.hertz.to_fixed(0)).join(" ")
}

test "a carry's notes rise until it lands, and a drain's is low" {
  tab = open_tab("/")
  make_drops(tab, "02←")
  expect heard() == "262 294 330"
  make_drops(tab, "11←")
  expect heard() == "262 294 330 262 294 131"
}

test "no note sounds while the page is muted" {
  tab = open_tab("/")
  make_drops(tab, "02← 11←")
  before = heard()
  for label in ["Sound", "Restart"] { tab.click(label) }
  for drop in ["02←", "11←"] { make_drops(tab, drop) }
  expect heard() == before and text_of(tab, "#drops") == "2"
  tab.click("Sound")
  make_drops(tab, "06←")
  expect heard() == "{before} 262"
}
