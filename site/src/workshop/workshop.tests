import test_tabs { BrowserTab, css, open_tab, wait, becomes_true }
import ../helpers { cell, margin, text_of }

with test_tabs

fn open_blank() -> BrowserTab {
  tab = open_tab("/?workshop")
  tab.click("Blank")
  tab
}

fn use(tab: BrowserTab, tool: Str, cells: [(Int, Int)]) {
  tab.click(tool)
  for (row, column) in cells { tab.click(cell(row, column)) }
}

test "the motor rolls the spiral over, stops when it's told to, and is undone in one step" {
  set_time_limit(120s)
  tab = open_tab("/?workshop")
  tab.click("Run motor")
  expect becomes_true(20s, () => margin(tab, "left") == "0 0 0 8 0 0 2")
  tab.click("Stop motor")
  wait(5s)
  expect margin(tab, "left") == "0 0 0 8 0 0 2"
  tab.click("Undo")
  expect margin(tab, "left") == "127 127 127 119 127 127 124"
}

test "the bend that would close a loop is refused, and the loop is shown" {
  tab = open_blank()
  use(tab, "Bend /", [(0, 0), (2, 3)])
  use(tab, "Bend \\", [(0, 3), (2, 0)])
  expect tab.has_text(css(".notice"), "circle forever")
  expect tab.count(css(".bend")) == 3 and tab.count(css(".loop path")) == 10
  tab.click(cell(5, 5))
  expect tab.count(css(".bend")) == 4 and tab.count(css(".loop path")) == 0
}

test "a pipe takes overflow to another row, can't close a loop, and can be taken away" {
  tab = open_blank()
  use(tab, "Pipe", [(1, 0), (4, 6), (1, 6), (4, 0)])
  expect tab.has_text(css(".notice"), "circle forever")
  expect tab.count(css(".pipe")) == 1 and tab.count(css(".drain")) == 26
  use(tab, "Drop", [(1, 0), (1, 0)])
  wait(2s)
  expect margin(tab, "left") == "0 0 0 0 1 0 0"
  use(tab, "Pipe", [(4, 6)])
  expect tab.count(css(".pipe")) == 0 and tab.count(css(".drain")) == 28
}

test "a pipe that's left half laid is forgotten" {
  tab = open_blank()
  use(tab, "Pipe", [(1, 0)])
  tab.click("Paint")
  use(tab, "Pipe", [(4, 6)])
  expect tab.count(css(".pipe")) == 0
  expect text_of(tab, ".notice") == "Now press the end of another row."
}

test "the motor won't drop on glass" {
  tab = open_blank()
  use(tab, "Glass", [(6, 6)])
  tab.click("Run motor")
  wait(2s)
  expect tab.is_visible("Run motor") and margin(tab, "left") == "0 0 0 0 0 0 0"
}

test "the board is still there after a reload, and leaving stops the motor" {
  tab = open_blank()
  use(tab, "Paint", [(0, 0), (0, 1), (0, 0)])
  use(tab, "Bend /", [(3, 3)])
  tab.reload()
  expect margin(tab, "left") == "32 0 0 0 0 0 0" and tab.count(css(".bend")) == 1
  tab.click("Run motor")
  tab.click("Puzzles")
  tab.click("Workshop")
  wait(2s)
  expect margin(tab, "left") == "32 0 0 0 0 0 1"
}

test "the motor repeats the last drop, in that drop's direction" {
  tab = open_blank()
  tab.click("Carry down")
  tab.click(cell(2, 0))
  tab.click("Carry up")
  tab.click("Run motor")
  tab.click("Stop motor")
  expect margin(tab, "left") == "0 0 0 64 0 0 0"
}

test "Undo takes back a bend, glass or a pipe, and Redo brings it back" {
  tab = open_blank()
  (tool, part) = each(("Bend /", ".bend"), ("Glass", ".glass"), ("Pipe", ".pipe"))
  use(tab, tool, [(1, 0), (4, 6)])
  built = tab.count(css(part))
  tab.press("z")
  expect tab.count(css(part)) == built - 1 and margin(tab, "left") == "0 0 0 0 0 0 0"
  tab.press("y")
  expect tab.count(css(part)) == built
}

test "the pipe tool says why a pipe can't be laid" {
  tab = open_blank()
  for column in [1, 5] {
    use(tab, "Pipe", [(0, column)])
    expect text_of(tab, ".notice") == "A pipe starts and ends at the left or right edge."
  }

  use(tab, "Pipe", [(0, 0), (0, 6)])
  expect text_of(tab, ".notice") == "A pipe has to lead to another row."
  use(tab, "Pipe", List.filled_by(7, row => (row, 0)))
  expect text_of(tab, ".notice") == "There's only room for 3 pipes."
  expect tab.count(css(".pipe")) == 3
}

test "the workshop's tape has the sum of the drop that's aimed, or else of the last one" {
  tab = open_tab("/?workshop")
  tab.click("Sound")
  tab.click(cell(6, 6))
  wait(2s)
  expect text_of(tab, ".figure") == "1111101 125 | + 0000001 1 | = 1111110 126"
  tab.hover("Carry up")
  expect text_of(tab, ".figure") == "1111100 124 | + 0000001 1 | = 1111101 125"
}

test "a saved board that has a loop, or is the wrong size, gives way to the spiral" {
  tab = open_tab("/?gallery")
  looped = "4800000-8400000" + "-0000000".repeat(5)
  tab.store(:local, "carry-the-one.workshop", "\"{each(looped, "01-10")}.\"")
  tab.click("Workshop")
  expect margin(tab, "left") == "127 127 127 119 127 127 124"
}
