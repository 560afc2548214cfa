import test_tabs { BrowserTab, css, open_tab }
import ./helpers { cell, every_row, follow_hints, open_muted, save_board }

with test_tabs

const screens = [
  "/", "/?puzzle=rocket", "/?gallery", "/?workshop", "/?lucky=fiendish&number=99999",
  "/?puzzle=rocket&by=numbers",
]

test "every screen fits a small phone, and so does the help" {
  set_time_limit(120s)
  tab = open_tab(screens[each(0..screens.size)])
  tab.resize(340, 700)
  expect not tab.overflows_horizontally(css("html"))
  tab.click("How to play")
  expect not tab.overflows_horizontally(css("dialog"))
}

test "random clicks and keys never break the page" {
  set_time_limit(120s)
  open_tab(screens[each(0..screens.size)]).run_random_steps(60)
}

test "a puzzle from the foot of the gallery opens at its top" {
  tab = open_tab("/?gallery")
  tab.resize(360, 560)
  tab.click(css(`a[href$="invader"]`))
  expect tab.bounding_box(css("h1")).y > 0.0
}

fn is_in_view(tab: BrowserTab, selector: Str, width: F64, height: F64) -> Bool {
  boxes = tab.bounding_boxes(css(selector))
  not boxes.is_empty() and boxes.all(box => {
    box.x >= 0.0 and box.y >= 0.0 and box.x + box.width <= width and box.y + box.height <= height
  })
}

test "on a phone, no total or goal lies over anything, and cells keep four fifths of their width" {
  set_time_limit(120s)
  (query, goals) = each(("puzzle=invader", 28), ("puzzle=heart", 26), ("shared=0..1-00l", 4))
  tab = open_tab("/?{query}")
  tab.resize(390, 844)
  usual_width = tab.bounding_box(cell(0, 0)).width
  tab.click("Numbers")
  expect tab.bounding_box(cell(0, 0)).width >= 0.8 * usual_width
  expect is_in_view(tab, ".machine, .controls button, .brief dd", 390.0, 844.0)
  expect not tab.overflows_horizontally(css("html"))

  // The totals that a carry runs toward are larger.
  for heading in ["left", "up", "down", "right"] {
    tab.click("Carry {heading}")
    numbers = tab.bounding_boxes(css(".margin > text, .goal"))
    parts = numbers + tab.bounding_boxes(css(".casing, .drain, .key"))
    expect numbers.size == 2 * goals and is_in_view(tab, ".margin", 390.0, 844.0)
    for number in numbers {
      expect number.height >= 10.0 and parts.filter(part => part.overlaps(number)) == [number]
    }
  }
}

test "at 1280 by 800 everything fits in either mode, before and after a win" {
  set_time_limit(120s)
  (query, par) = each(
    ("puzzle=invader", 7),
    ("lucky=gentle&number=7", 3),
    ("title={"W".repeat(24)}&shared={List.filled(7, "1111111").join("-")}..1-06r", 1),
  )
  tab = open_muted("/?{query}{each("", "&by=numbers")}")
  tab.resize(1280, 800)
  for drops in [0, par] {
    follow_hints(tab, drops)
    expect is_in_view(tab, ".machine, .tape", 1280.0, 800.0)
    expect is_in_view(tab, ".ledger dd, .target", 1280.0, 800.0)
    expect tab.bounding_box(css("html")).height == 800.0
  }
}

test "the workshop fits both windows with every tool, and its Slide buttons share a line" {
  set_time_limit(120s)
  tab = open_muted("/?gallery")

  // A picture that's all under glass can't be scrambled, and saying so lengthens the left column.
  save_board(tab, every_row("3232323"))
  for label in ["Workshop", "Scramble it"] { tab.click(label) }
  expect tab.has_text(css(".maker"), "couldn't scramble")
  (width, height) = each((1280, 800), (390, 844))
  tab.resize(width, height)
  for tool in tab.texts(css(".tools button")) {
    tab.click(tool)
    expect not tab.overflows_horizontally(css("html"))
    expect is_in_view(tab, ".machine, .slide button, .controls button", F64(width), F64(height))
    if width == 1280 { expect tab.bounding_box(css("html")).height == 800.0 }
  }

  expect tab.bounding_box("Slide left").y == tab.bounding_box("Slide right").y
}
