import random
import test_tabs { BrowserTab, css, open_blank_tab, open_tab, wait }
import ../helpers { cell, margin, open_muted, text_of }

with test_tabs

const machine = css(".machine")

fn open_on_phone(address: Str, browser: Str = "phone") -> BrowserTab {
  tab = open_blank_tab(browser: browser)
  tab.add_touch_screen()
  tab.resize(390, 844)
  tab.visit(address)
  tab
}

test "dragging from a cell drops there once, in the direction of the drag" {
  tab = open_tab("/")
  tab.point_at(machine, 450.0, 550.0)
  tab.pointer_down()
  tab.point_at(machine, 620.0, 530.0)
  expect tab.count(css(".hop")) == 3
  tab.pointer_up()
  wait(2s)
  expect margin(tab, "right") == "54 127 119 62 108 0" and text_of(tab, "#drops") == "1"
}

test "a drag is called off by going back to its start, or by Escape" {
  tab = open_tab("/")
  tab.point_at(machine, 450.0, 550.0)
  tab.pointer_down()
  tab.point_at(machine, 620.0, 550.0)
  if each(true, false) { tab.point_at(machine, 455.0, 550.0) } else { tab.press("escape") }
  expect tab.count(css(".preview")) == 0
  tab.pointer_up()
  expect text_of(tab, "#drops") == "0"
}

test "a right click drops nothing" {
  tab = open_tab("/")
  tab.right_click(cell(0, 0))
  expect text_of(tab, "#drops") == "0"
}

test "a finger can tap or flick, and an interrupted touch drops nothing" {
  tab = open_on_phone("/")
  tab.tap(cell(2, 3))
  tab.finger_down(machine, 650.0, 450.0)
  tab.finger_move(machine, 650.0, 580.0)
  tab.finger_up()
  tab.finger_down(machine, 50.0, 50.0)
  tab.cancel_touch()
  wait(2s)
  expect margin(tab, "left") == "54 127 127 62 26 6" and text_of(tab, "#drops") == "2"
  expect tab.count(css(".preview")) == 0
}

// A click's detail is its count, which is 0 when a screen reader sends it.
fn click_with_no_count(tab: BrowserTab, target: Str) {
  tab.fire_event(target, "click", detail: "0")
}

fn drops_and_top_total(tab: BrowserTab) -> Text {
  wait(2s)
  "{text_of(tab, "#drops")}: {margin(tab, "left").cut(' ').0}"
}

test "a screen reader's press drops once, even if it comes with a pointer" {
  tab = open_tab("/")
  expect drops_and_top_total(tab) == "0: 54"
  for event in ["pointerdown", "pointerup"] { tab.fire_event(cell(0, 0), event) }
  click_with_no_count(tab, cell(0, 0))
  expect drops_and_top_total(tab) == "1: 118"
}

test "a click with no pointer drops once" {
  tab = open_tab("/")
  click_with_no_count(tab, cell(0, 0))
  expect drops_and_top_total(tab) == "1: 118"
}

test "a double click drops twice" {
  tab = open_tab("/")
  tab.double_click(cell(0, 0))
  expect drops_and_top_total(tab) == "2: 54"
}

test "the arrow keys move between cells and stop at the edge, and Enter drops" {
  tab = open_tab("/")
  tab.focus(cell(4, 5))
  for key in ["right", "right", "down", "enter"] { tab.press(key) }
  wait(2s)
  expect margin(tab, "left") == "54 127 119 62 27 8"
  expect tab.name_of(cell(5, 3)) == "row 6, column 4: lit, in the picture"
}

test "Enter drops once, however often it repeats" {
  tab = open_muted("/?puzzle=heart")
  tab.focus(cell(5, 6))
  tab.key_down("enter")
  for _ in 0..3 { tab.key_repeat("enter") }
  tab.key_up("enter")
  wait(2s)
  expect text_of(tab, "#drops") == "1" and margin(tab, "left") == "54 127 119 62 27 8"
}

type Way = mouse | enter | bare_click | pointer_and_click | late_click | no_click | called_off

fn press_by(tab: BrowserTab, way: Way, target: Str) {
  match way {
    :mouse => tab.click(target)
    :enter => tab.press_in(target, "enter")
    :bare_click => click_with_no_count(tab, target)
    :pointer_and_click | :late_click | :no_click | :called_off => {
      tab.fire_event(target, "pointerdown")
      if way == :called_off { tab.press_in(target, "escape") }
      tab.fire_event(target, "pointerup")
      if way == :late_click { wait(350ms) }

      // A finger's flick has no click, and only time can tell that none is coming.
      if way == :no_click { wait(1s) } else { click_with_no_count(tab, target) }
    }
  }
}

test "each press drops once unless it's called off, whatever press came just before it" {
  set_time_limit(120s)
  tab = open_muted("/")
  first = Way.all[each(0..Way.all.size)]
  var drops = 0
  for second in Way.all {
    for way in [first, second] {
      press_by(tab, way, cell(5, 6))
      if way != :called_off { drops += 1 }
      expect text_of(tab, "#drops") == "{drops}"
    }
  }
}

test "a click on one cell isn't taken for the end of a press on another" {
  tab = open_tab("/")
  for event in ["pointerdown", "pointerup"] { tab.fire_event(cell(0, 6), event) }
  click_with_no_count(tab, cell(0, 0))
  expect drops_and_top_total(tab) == "2: 119"
}

// Rows and columns count from 0, as they do for `cell`.
fn put_finger_on(tab: BrowserTab, row: Int, column: Int) {
  tab.finger_down(machine, F64(100 * column + 50), F64(100 * row + 50))
}

fn touch_for(tab: BrowserTab, row: Int, column: Int, time: Duration) {
  put_finger_on(tab, row, column)
  wait(time)
  tab.finger_up()
}

fn hold(tab: BrowserTab, row: Int, column: Int) { touch_for(tab, row, column, 1s) }

fn tape(tab: BrowserTab) -> Text { text_of(tab, ".tape h2, .figure") }

const heart_corner_sum = "If you drop here | 0000111 7 | + 0000001 1 | = 0001000 8"

test "a held finger only reads, and its sum stays while the page is scrolled" {
  set_time_limit(120s)
  tab = open_on_phone("/?puzzle=heart")
  hold(tab, 5, 6)
  wait(2s)
  expect text_of(tab, "#drops") == "0" and tab.is_disabled("Undo")
  expect margin(tab, "left") == "54 127 119 62 27 7"

  top = tab.bounding_box(css(".tape")).y
  tab.finger_down(css(".notice"), 20.0, 10.0)
  tab.finger_move(css(".notice"), 20.0, -200.0)
  tab.finger_up()
  expect tab.bounding_box(css(".tape")).y < top and tape(tab) == heart_corner_sum

  tab.tap(cell(5, 6))
  wait(2s)
  expect text_of(tab, "#drops") == "1" and margin(tab, "left") == "54 127 119 62 27 8"
  expect text_of(tab, ".tape h2") == "Your last drop"
}

test "a finger that's held and then dragged drops, and so does a mouse's long press" {
  set_time_limit(120s)
  tab = open_on_phone("/?puzzle=heart")
  put_finger_on(tab, 5, 6)
  wait(1s)
  tab.finger_move(machine, 650.0, 420.0)
  tab.finger_up()
  wait(2s)
  expect text_of(tab, "#drops") == "1" and margin(tab, "left") == "54 127 119 63 26 6"

  for button in ["Restart", "Carry left"] { tab.tap(button) }
  tab.point_at(machine, 350.0, 250.0)
  tab.pointer_down()
  wait(1s)
  tab.pointer_up()
  wait(2s)
  expect text_of(tab, "#drops") == "1" and margin(tab, "left") == "54 127 127 62 27 7"
}

test "in the workshop a held finger only reads with Drop, but paints with Paint" {
  set_time_limit(120s)
  tab = open_on_phone("/?workshop")
  tab.tap("Blank")
  hold(tab, 6, 6)
  wait(2s)
  expect margin(tab, "left") == "0 0 0 0 0 0 0"
  expect tape(tab) == "If you drop here | 0000000 0 | + 0000001 1 | = 0000001 1"
  tab.tap("Paint")
  hold(tab, 6, 6)
  expect margin(tab, "left") == "0 0 0 0 0 0 1"
  for totals in ["0 0 0 0 0 0 0", "127 127 127 119 127 127 124"] {
    tab.tap("Undo")
    expect margin(tab, "left") == totals
  }
}

test "a held finger leaves the motor running, but a tap stops it, and is a step of its own" {
  set_time_limit(120s)
  tab = open_on_phone("/?workshop")
  for label in ["Blank", "Run motor"] { tab.tap(label) }
  hold(tab, 0, 0)
  at_lift = margin(tab, "left")
  wait(1s)
  counted = margin(tab, "left")
  expect tab.is_visible("Stop motor") and counted != at_lift and counted.starts_with("0 ")

  tab.tap(cell(0, 0))
  wait(2s)
  tapped = margin(tab, "left")
  expect tab.is_visible("Run motor") and tapped.starts_with("64 0 0 0 0 0 ")
  expect not tapped.ends_with(" 0")
  tab.tap("Undo")
  expect margin(tab, "left") == "0{tapped[2..]}"
  tab.tap("Undo")
  expect margin(tab, "left") == "0 0 0 0 0 0 0"
}

// Everything that a drop would change, and what the browser has saved.
fn game_in(tab: BrowserTab) -> List<Text> {
  saved = tab.stored_keys(:local).sorted().filter_map(key => tab.stored(:local, key))
  [text_of(tab, ".digit, #drops, .notice, button:disabled")] + saved
}

test "a game goes just the same with any holds, even in mid-ripple, as with none" {
  set_time_limit(240s)
  address = each("/?puzzle=heart", "/?puzzle=dice&by=numbers", "/?workshop")
  (tab, plain) = (open_on_phone(address), open_on_phone(address, browser: "another"))
  for either in [tab, plain] { either.tap("Sound") }
  var rng = random.new(address.size)
  for _ in 0..16 {
    (row, column) = (rng.below(3), rng.below(3))
    if rng.chance(0.5) {
      // No finger is quite still.
      put_finger_on(tab, row, column)
      tab.finger_move(machine, F64(100 * column + rng.between(20, 80)), F64(100 * row + 50))
      wait(Duration.from_ms(rng.between(500, 1500)))
      tab.finger_up()
    } else {
      key = ["w", "d", "z", "z", "y"][rng.below(5)]
      for either in [tab, plain] {
        touch_for(either, row, column, 0s)
        either.press(key)
      }
    }

    if rng.chance(0.5) { continue }
    wait(8s)
    expect game_in(tab) == game_in(plain)
  }
}

test "half a second is what turns a tap into a hold" {
  tab = open_on_phone("/?puzzle=heart")
  for (time, drops) in [(499ms, "1"), (500ms, "1"), (0ms, "2"), (20s, "2")] {
    touch_for(tab, 5, 6, time)
    expect text_of(tab, "#drops") == drops
  }
}

test "a held sum goes when anything else is pressed" {
  set_time_limit(120s)
  tab = open_on_phone(each("/?puzzle=heart", "/?workshop"))
  for target in ["Sound", "Carry up", css("h1"), "a", "escape"] {
    hold(tab, 5, 6)
    wait(2s)
    expect text_of(tab, ".tape h2") == "If you drop here"
    if target is "a" | "escape" { tab.press(target) } else { tab.tap(target) }
    expect (target, text_of(tab, ".tape h2")) == (target, "The tape")
  }
}

test "a held sum outlasts a passing mouse, and gives way to the next hold, even on glass" {
  set_time_limit(120s)
  tab = open_on_phone("/?puzzle=dice")
  hold(tab, 2, 1)
  tab.hover(cell(2, 2))
  expect tape(tab) == "If you drop here | 111 7 | + 001 1 | = 1000 8"
  tab.hover("Sound")
  expect tape(tab) == "If you drop here | 111 7 | + 010 2 | = 1001 9"
  hold(tab, 2, 0)
  expect tape(tab) == "If you drop here | 111 7 | + 100 4 | = 1011 11"
  hold(tab, 1, 1)
  expect tape(tab) == "The tape"
}

test "a held sum goes for good when another window changes the board" {
  set_time_limit(120s)
  (tab, other) = (open_on_phone("/?workshop"), open_tab("/?workshop", browser: "phone"))
  other.click(each("Paint", "Glass"))
  hold(tab, 6, 6)
  expect text_of(tab, ".tape h2") == "If you drop here"
  for target in [cell(0, 0), "Undo"] {
    other.click(target)
    wait(1s)
    expect text_of(tab, ".tape h2") == "The tape"
  }
}

test "a held finger still marks with the pencil, and still builds with the other tools" {
  set_time_limit(120s)
  (address, tool, part) = each(
    ("/?by=numbers", "Pencil", ".mark"),
    ("/?workshop", "Bend /", ".bend"),
    ("/?workshop", "Glass", ".glass"),
    ("/?workshop", "Pipe", ".beacon"),
  )
  tab = open_on_phone(address)
  tab.tap(tool)
  before = tab.count(css(part))
  hold(tab, 2, 0)
  expect tab.count(css(part)) == before + 1
}
