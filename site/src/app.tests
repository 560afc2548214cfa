import test_tabs { css, open_tab }

with test_tabs

const screens = ["/", "/?puzzle=rocket", "/?gallery", "/?workshop", "/?lucky=fiendish&number=99999"]

test "every screen fits a small phone, and so does the help" {
  set_time_limit(120s)
  tab = open_tab(screens[each(0..screens.size)])
  tab.resize(340, 700)
  expect not tab.overflows_horizontally(css("html"))
  tab.click("How to play")
  expect not tab.overflows_horizontally(css("dialog"))
}

test "random clicks and keys never break the page" {
  set_time_limit(120s)
  open_tab(screens[each(0..screens.size)]).run_random_steps(60)
}

test "a puzzle from the foot of the gallery opens at its top" {
  tab = open_tab("/?gallery")
  tab.resize(360, 560)
  tab.click(css(`a[href$="invader"]`))
  expect tab.bounding_box(css("h1")).y > 0.0
}
