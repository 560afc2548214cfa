import json
import random
import test_tabs { BrowserTab, css, open_tab, wait }
import ../helpers { cell, every_row, margin, open_blank, open_muted, save_board, workshop_key }

with test_tabs

const top_row_lit = "1111111{"-0000000".repeat(6)}."
const all_dark = every_row("0000000")

test "a tab that was left open doesn't erase what was painted in another" {
  (left_open, other) = (open_blank(tool: "Paint"), open_tab("/?workshop"))
  other.click("Paint")
  for column in 0..7 { other.click(cell(2, column)) }
  other.close()
  left_open.click(cell(0, 6))
  left_open.reload()
  expect margin(left_open, "left") == "1 0 127 0 0 0 0"
}

// A plain model of the workshop. It presses only the last two cells of the bottom row, and holds
// that row's lights and its glass as the bits of two numbers. It has one board and one Undo,
// however many tabs there are.
type Version { lights: Int = 0, glass: Int = 0 }
type Desk { earlier: List<Version> = [], later: List<Version> = [] }
type Move = paint | cover | drop | motor | blank | undo | redo | look_away | reload

// Makes the move on the page, and returns the board that it should leave. `place` is 0 or 1, and
// chooses between two cells, or two ways to do the same thing.
fn Desk.make(edit self, tab: BrowserTab, move: Move, place: Int, now: Version) -> Version {
  match move {
    :paint => {
      for target in ["Paint", cell(6, 6 - place)] { tab.click(target) }
      @change(now, Version { ..now, lights: now.lights ^ (1 << place) })
    }
    :cover => {
      for target in ["Glass", cell(6, 6 - place)] { tab.click(target) }
      @change(now, Version { ..now, glass: now.glass ^ (1 << place) })
    }
    :drop | :motor => {
      tab.click("Drop")
      if move == :drop { tab.click(cell(6, 6)) } else { tab.click("Run motor") }
      if place == 0 { tab.click("Paint") } else { tab.reload() }
      wait(2s)

      // Each adds one in the corner, unless there's glass. A new tool or a reload stops the motor.
      if now.glass & 1 == 1 { return now }
      @change(now, Version { ..now, lights: now.lights + 1 })
    }
    :blank => {
      tab.click("Blank")
      @change(now, Version {})
    }
    :undo => {
      if place == 0 and tab.is_enabled("Undo") { tab.click("Undo") } else { tab.press("z") }
      version = @earlier.pop() else return now
      @later.push(now)
      version
    }
    :redo => {
      if place == 0 and tab.is_enabled("Redo") { tab.click("Redo") } else { tab.press("y") }
      version = @later.pop() else return now
      @earlier.push(now)
      version
    }
    :look_away => {
      tab.click(["Puzzles", "Carry the One"][place])
      if place == 0 { tab.click("Workshop") } else { tab.back() }
      now
    }
    :reload => {
      tab.reload()
      now
    }
  }
}

fn Desk.change(edit self, from: Version, to: Version) -> Version {
  if from == to { return to }
  @earlier.push(from)
  @later.clear()
  to
}

test "two tabs share one board and one Undo, which no reload changes" {
  set_time_limit(480s)
  tabs = [open_blank(tool: "Paint"), open_tab("/?workshop")]

  // The model can't show the spiral, so it starts from a blank board that has no steps.
  save_board(tabs[0], all_dark)
  for tab in tabs { tab.reload() }
  var desk = Desk {}, now = Version {}, rng = random.new(each(0..4)), at = 0
  for _ in 0..100 {
    if rng.chance(0.15) { at = 1 - at }
    now = desk.make(tabs[at], Move.all[rng.below(Move.all.size)], rng.below(2), now)
    for tab in tabs {
      expect margin(tab, "left") == "0 0 0 0 0 0 {now.lights}"
      expect tab.count(css(".glass")) == now.glass.count_ones()
      expect tab.is_disabled("Undo") == desk.earlier.is_empty()
      expect tab.is_disabled("Redo") == desk.later.is_empty()
    }
  }
}

test "sixty steps are all undone and redone, wherever the reloads and changes of tab fall" {
  set_time_limit(480s)
  tabs = [open_blank(), open_tab("/?workshop")]
  var rng = random.new(each(0..2)), count = 0
  for (target, change) in [(cell(6, 6), 1), ("Undo", -1), ("Redo", 1)] {
    for _ in 0..60 {
      at = rng.below(2)
      if rng.chance(0.1) { tabs[at].reload() }
      tabs[at].click(target)
      count += change
      expect margin(tabs[1 - at], "left") == "0 0 0 0 0 0 {count}"
    }
  }
}

test "a tab that slept through another's work keeps it, whatever is pressed and undone" {
  tab = open_blank(tool: "Paint")
  for column in 0..2 { tab.click(cell(0, column)) }
  tab.press("z")
  save_board(tab, top_row_lit, is_heard: false)
  match each("z", "y", "paint", "motor", "blank", "slide") {
    "paint" => tab.click(cell(3, 3))
    "motor" => tab.click("Run motor")
    "blank" => tab.click("Blank")
    "slide" => tab.click("Slide down")
    letter => tab.press(letter)
  }

  tab.press("z")
  tab.reload()
  expect margin(tab, "left") == "127 0 0 0 0 0 0"
}

test "a motor stops when its board is changed in another tab" {
  (counting, painting) = (open_blank(tool: "Paint"), open_tab("/?workshop"))
  painting.click("Paint")
  counting.click("Run motor")
  wait(400ms)
  painting.click(cell(6, 0))
  wait(5s)
  expect counting.is_visible("Run motor") and margin(painting, "left") == "0 0 0 0 0 0 67"
}

test "the workshop still works while the browser has no room to save" {
  tab = open_blank(tool: "Paint")
  tab.set_storage_full(true)
  for column in 4..7 { tab.click(cell(0, column)) }
  tab.click("Undo")
  tab.set_storage_full(false)
  tab.click(cell(1, 6))
  tab.reload()
  expect margin(tab, "left") == "6 1 0 0 0 0 0"
}

test "a motor that slept through another tab's work stops, and leaves it as it is" {
  tab = open_blank(tool: "Paint")
  tab.click("Run motor")
  save_board(tab, top_row_lit, is_heard: false)
  wait(1s)
  tab.reload()
  expect margin(tab, "left") == "127 0 0 0 0 0 0"
}

test "only looking at the workshop saves nothing, even over a board that it can't use" {
  tab = open_tab("/?gallery")
  save_board(tab, "01-10.")
  tab.click("Workshop")
  expect tab.stored(:local, workshop_key) == `"01-10."`
}

test "a picture that the motor has counted over can be undone after trying it as a puzzle" {
  tab = open_blank(tool: "Paint")
  for column in 4..7 { tab.click(cell(6, column)) }
  tab.type("Name", "Three dots")
  tab.type("Difficulty", "Tricky")
  tab.click("Run motor")
  tab.click("Scramble it")
  tab.back()
  tab.press("z")
  expect margin(tab, "left") == "0 0 0 0 0 0 7"
  expect (tab.value("Name"), tab.value("Difficulty")) == ("Three dots", "tricky")
}

test "a motor that glass keeps from starting costs no Undo, and keeps what can be redone" {
  tab = open_blank(tool: "Paint")
  for target in ["Glass", cell(6, 6), cell(1, 1), "Undo", "Run motor"] { tab.click(target) }
  tab.press("y")
  expect tab.count(css(".glass")) == 2
}

test "work that's undone by mistake can be brought back with no keyboard" {
  tab = open_blank(tool: "Paint")
  for target in [cell(0, 6), "Undo", "Redo"] { tab.click(target) }
  expect margin(tab, "left") == "1 0 0 0 0 0 0"
}

const my_picture = "64 0 0 8 0 0 2"
const nothing_lit = "0 0 0 0 0 0 0"

fn paint_my_picture() -> BrowserTab {
  tab = open_blank(tool: "Paint")
  for target in [cell(0, 0), cell(3, 3), cell(6, 5)] { tab.click(target) }
  tab
}

fn totals_after(tab: BrowserTab, target: Str) -> Text {
  tab.click(target)
  margin(tab, "left")
}

test "a motor's run is one step to undo, even if a reload ends it" {
  tab = paint_my_picture()
  tab.click("Run motor")
  wait(2s)
  expect tab.is_visible("Stop motor")
  tab.reload()
  expect tab.is_visible("Run motor") and margin(tab, "left") != my_picture
  expect tab.is_enabled("Undo")
  expect totals_after(tab, "Undo") == my_picture
  expect totals_after(tab, "Undo") == "64 0 0 8 0 0 0"
  tab.reload()
  expect totals_after(tab, "Redo") == my_picture
}

test "Blank and Spiral can be undone after a reload, and a new change ends Redo for good" {
  tab = paint_my_picture()
  for label in ["Blank", "Spiral"] { tab.click(label) }
  tab.reload()
  expect tab.is_enabled("Undo")
  expect totals_after(tab, "Undo") == nothing_lit
  expect totals_after(tab, "Undo") == my_picture
  for target in ["Paint", cell(1, 6)] { tab.click(target) }
  tab.reload()
  expect margin(tab, "left") == "64 1 0 8 0 0 2" and tab.is_disabled("Redo")
}

test "Undo and Redo work on the latest change, whichever tab made it" {
  (first, second) = (paint_my_picture(), open_tab("/?workshop"))
  second.click("Blank")
  expect first.is_enabled("Undo")
  expect totals_after(first, "Undo") == my_picture and margin(second, "left") == my_picture
  expect totals_after(second, "Redo") == nothing_lit and margin(first, "left") == nothing_lit
}

const my_code = "1000000-0000000-0000000-0001000-0000000-0000000-0000010."
const looped_code = "4800000-8400000-0000000-0000000-0000000-0000000-0000000."

// Saves my picture and these steps, either before the workshop opens or while it's open.
fn open_with_steps(steps: Str) -> BrowserTab {
  tab = open_blank(tool: "Paint")
  is_heard = each(false, true)
  save_board(tab, my_code, steps: steps, is_heard: is_heard)
  if not is_heard { tab.reload() }
  tab
}

fn steps_line(earlier: List<Text>, later: List<Text>) -> Text {
  "\n\{\"earlier\":{json.encode(earlier)},\"later\":{json.encode(later)}}"
}

test "the saved steps' spelling doesn't change, since people's browsers hold them" {
  tab = open_with_steps(steps_line([top_row_lit], [all_dark]))
  expect totals_after(tab, "Undo") == "127 0 0 0 0 0 0"
  expect totals_after(tab, "Redo") == my_picture
  expect totals_after(tab, "Redo") == nothing_lit
}

test "a board whose steps are missing, damaged or have a loop opens with nothing to undo or redo" {
  tab = open_with_steps(
    each(
      "",
      steps_line([top_row_lit], [top_row_lit]).first_bytes(100),
      steps_line([looped_code, top_row_lit], [top_row_lit]),
      steps_line([top_row_lit], [looped_code, top_row_lit]),
      steps_line([top_row_lit], ["01-10."]),
      steps_line(["7"], [top_row_lit]).replace(`"7"`, "7"),
    )
  )
  expect margin(tab, "left") == my_picture and tab.is_disabled("Undo") and tab.is_disabled("Redo")
  tab.click("Blank")
  tab.reload()
  expect totals_after(tab, "Undo") == my_picture and tab.is_disabled("Undo")
}

test "Undo in another tab stops a motor, and takes back its whole run" {
  (counting, other) = (paint_my_picture(), open_tab("/?workshop"))
  counting.click("Run motor")
  wait(2s)
  other.click("Undo")
  wait(2s)
  expect counting.is_visible("Run motor") and margin(counting, "left") == my_picture
}

test "a slide in another tab stops a motor, and one Undo takes back just the slide" {
  (counting, other) = (open_blank(tool: "Paint"), open_tab("/?workshop"))
  counting.click("Run motor")
  wait(400ms)
  other.click("Slide up")
  wait(2s)
  expect counting.is_visible("Run motor") and margin(counting, "left") == "0 0 0 0 0 3 0"
  expect totals_after(counting, "Undo") == "0 0 0 0 0 0 3"
}

const prompt = "Now press the end of another row."

fn is_asking_for_an_end(tab: BrowserTab) -> Bool {
  is_prompting = tab.texts(css(".notice")) == [prompt]
  expect tab.count(css(".beacon")) == Int(is_prompting)
  is_prompting
}

// From the left end of row 2 to the right end of row 4, with rows counted from 1.
const my_pipe = css(`.pipe[d^="M50 150L"][d$="L650 350"]`)

test "a pipe can be laid while another tab's motor runs, and that stops it" {
  (counting, laying) = (open_blank(tool: "Paint"), open_tab("/?workshop"))
  counting.click("Run motor")
  for target in ["Pipe", cell(1, 0)] { laying.click(target) }
  wait(2s)
  expect is_asking_for_an_end(laying) and counting.is_visible("Stop motor")
  laying.click(cell(3, 6))
  counted = margin(laying, "left")
  wait(2s)
  expect counted != nothing_lit and counting.is_visible("Run motor")
  for tab in [counting, laying] {
    expect tab.count(my_pipe) == 1 and margin(tab, "left") == counted
  }

  laying.click("Undo")
  for tab in [counting, laying] {
    expect tab.count(css(".pipe")) == 0 and margin(tab, "left") == counted
  }

  laying.click(cell(1, 0))
  for target in ["Bend /", cell(2, 2)] { counting.click(target) }
  expect not is_asking_for_an_end(laying)
  laying.click(cell(3, 6))
  expect is_asking_for_an_end(laying) and laying.count(css(".pipe")) == 0
}

// Every kind of change, as the presses that make it on a board that has one light, and whether it
// changes only lights.
const changes: List<(List<Text>, Bool)> = [
  (["Paint", cell(1, 0)], true),
  (["Drop", cell(0, 0)], true),
  (["Run motor"], true),
  (["Blank"], true),
  (["Slide up"], true),
  (["Undo"], true),
  (["Bend /", cell(2, 2)], false),
  (["Bend \\", cell(2, 2)], false),
  (["Glass", cell(2, 2)], false),
  (["Pipe", cell(5, 0), cell(6, 6)], false),
  (["Spiral"], false),
  (["Undo", "Undo"], false),
]

test "a half-laid pipe lasts just when another tab changes only lights, even if this one slept" {
  set_time_limit(120s)
  (presses, is_only_lights) = changes[each(0..changes.size)]
  laying = open_blank(tool: "Paint")
  for target in [cell(0, 0), "Pipe", cell(1, 0)] { laying.click(target) }

  // Another browser makes the change, so that the test can choose whether this tab hears of it.
  other = open_muted("/?gallery", browser: "other")
  other.store(:local, workshop_key, laying.stored(:local, workshop_key))
  other.click("Workshop")
  for target in presses { other.click(target) }
  is_heard = each(true, false)
  laying.store(:local, workshop_key, other.stored(:local, workshop_key), is_heard: is_heard)
  if is_heard { expect is_asking_for_an_end(laying) == is_only_lights }

  laying.click(cell(3, 6))
  expect laying.count(my_pipe) == Int(is_only_lights)
  expect is_asking_for_an_end(laying) == not is_only_lights
  laying.click(if is_only_lights { "Undo" } else { "Paint" })
  expect laying.stored(:local, workshop_key)?.cut('\n').0
    == other.stored(:local, workshop_key)?.cut('\n').0
}
