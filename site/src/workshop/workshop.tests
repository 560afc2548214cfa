import test_tabs { BrowserTab, becomes_true, css, open_tab, wait }
import ../helpers { cell, is_chosen, margin, open_blank, open_muted, save_board, text_of }

with test_tabs

fn use(tab: BrowserTab, tool: Str, cells: [(Int, Int)]) {
  tab.click(tool)
  for (row, column) in cells { tab.click(cell(row, column)) }
}

test "the motor rolls the spiral over, stops when it's told to, and is undone in one step" {
  set_time_limit(120s)
  tab = open_tab("/?workshop")
  tab.click("Run motor")
  expect becomes_true(20s, () => margin(tab, "left") == "0 0 0 8 0 0 2")
  tab.click("Stop motor")
  wait(5s)
  expect margin(tab, "left") == "0 0 0 8 0 0 2"
  tab.click("Undo")
  expect margin(tab, "left") == "127 127 127 119 127 127 124"
}

test "the bend that would close a loop is refused, and the loop is shown" {
  tab = open_blank()
  use(tab, "Bend /", [(0, 0), (2, 3)])
  use(tab, "Bend \\", [(0, 3), (2, 0)])
  expect tab.has_text(css(".notice"), "circle forever")
  expect tab.count(css(".bend")) == 3 and tab.count(css(".loop path")) == 10
  tab.click(cell(5, 5))
  expect tab.count(css(".bend")) == 4 and tab.count(css(".loop path")) == 0
}

test "a pipe takes overflow to another row, can't close a loop, and can be taken away" {
  tab = open_blank(has_sound: true)
  use(tab, "Pipe", [(1, 0), (4, 6), (1, 6), (4, 0)])
  expect tab.has_text(css(".notice"), "circle forever")
  expect tab.count(css(".pipe")) == 1 and tab.count(css(".drain")) == 26
  use(tab, "Drop", [(1, 0), (1, 0)])
  wait(2s)
  expect margin(tab, "left") == "0 0 0 0 1 0 0"
  use(tab, "Pipe", [(4, 6)])
  expect tab.count(css(".pipe")) == 0 and tab.count(css(".drain")) == 28
}

test "a pipe that's left half laid is forgotten" {
  tab = open_blank()
  use(tab, "Pipe", [(1, 0)])
  tab.click("Paint")
  use(tab, "Pipe", [(4, 6)])
  expect tab.count(css(".pipe")) == 0
  expect text_of(tab, ".notice") == "Now press the end of another row."
}

test "a half-laid pipe that's led to a piped end frees that end, and is forgotten" {
  tab = open_blank()
  use(tab, "Pipe", [(1, 0), (3, 6)])
  route = tab.attribute(css(".pipe"), "d")
  for end in [cell(5, 0), cell(3, 6)] { tab.click(end) }
  expect tab.count(css(".pipe, .beacon")) == 0 and text_of(tab, ".notice") == ""
  tab.click("Undo")
  expect tab.attribute(css(".pipe"), "d") == route
  tab.click("Undo")
  expect tab.count(css(".pipe")) == 0 and margin(tab, "left") == "0 0 0 0 0 0 0"
}

test "the motor won't drop on glass" {
  tab = open_blank()
  use(tab, "Glass", [(6, 6)])
  tab.click("Run motor")
  wait(2s)
  expect tab.is_visible("Run motor") and margin(tab, "left") == "0 0 0 0 0 0 0"
}

test "the board is still there after a reload, and leaving stops the motor" {
  tab = open_blank(has_sound: true)
  use(tab, "Paint", [(0, 0), (0, 1), (0, 0)])
  use(tab, "Bend /", [(3, 3)])
  tab.reload()
  expect margin(tab, "left") == "32 0 0 0 0 0 0" and tab.count(css(".bend")) == 1
  tab.click("Run motor")
  tab.click("Puzzles")
  tab.click("Workshop")
  wait(2s)
  expect margin(tab, "left") == "32 0 0 0 0 0 1"
}

test "the motor repeats the last drop, in that drop's direction" {
  tab = open_blank(has_sound: true)
  tab.click("Carry down")
  tab.click(cell(2, 0))
  tab.click("Carry up")
  tab.click("Run motor")
  tab.click("Stop motor")
  expect margin(tab, "left") == "0 0 0 64 0 0 0"
}

test "after Blank the motor drops in the corner again, and the carry's direction stays" {
  tab = open_blank()
  for target in ["Carry down", cell(2, 0), "Blank", "Run motor"] { tab.click(target) }
  for count in 1..=3 {
    expect becomes_true(1s, () => margin(tab, "left") == "0 0 0 0 0 0 {count}")
  }

  expect is_chosen(tab, "Carry down")
}

test "Undo takes back a bend, glass or a pipe, and Redo brings it back" {
  tab = open_blank()
  (tool, part) = each(("Bend /", ".bend"), ("Glass", ".glass"), ("Pipe", ".pipe"))
  use(tab, tool, [(1, 0), (4, 6)])
  built = tab.count(css(part))
  tab.press("z")
  expect tab.count(css(part)) == built - 1 and margin(tab, "left") == "0 0 0 0 0 0 0"
  tab.press("y")
  expect tab.count(css(part)) == built
}

test "the pipe tool says why a pipe can't be laid" {
  tab = open_blank()
  for column in [1, 5] {
    use(tab, "Pipe", [(0, column)])
    expect text_of(tab, ".notice") == "A pipe starts and ends at the left or right edge."
  }

  use(tab, "Pipe", [(0, 0), (0, 6)])
  expect text_of(tab, ".notice") == "A pipe has to lead to another row."
  use(tab, "Pipe", List.filled_by(7, row => (row, 0)))
  expect text_of(tab, ".notice") == "There's only room for 3 pipes."
  expect tab.count(css(".pipe")) == 3
}

test "the workshop's tape has the sum of the drop that's aimed, or else of the last one" {
  tab = open_muted("/?workshop")
  tab.click(cell(6, 6))
  wait(2s)
  expect text_of(tab, ".figure") == "1111101 125 | + 0000001 1 | = 1111110 126"
  tab.hover("Carry up")
  expect text_of(tab, ".figure") == "1111100 124 | + 0000001 1 | = 1111101 125"
}

test "only Drop has a tape and a preview, and neither shows a drop on glass" {
  tab = open_blank()
  use(tab, "Glass", [(0, 0)])
  tab.hover(cell(6, 6))
  expect tab.count(css(".tape, .preview")) == 0
  use(tab, "Drop", [(6, 5)])
  wait(2s)
  tab.hover(cell(0, 0))
  expect tab.count(css(".preview")) == 0
  expect text_of(tab, ".tape h2, .figure")
    == "Your last drop | 0000000 0 | + 0000010 2 | = 0000010 2"
  tab.hover(cell(6, 5))
  expect tab.count(css(".preview .hop")) == 1
  expect text_of(tab, ".tape h2, .figure")
    == "If you drop here | 0000010 2 | + 0000010 2 | = 0000100 4"
}

test "a saved board that has a loop, or is the wrong size, gives way to the spiral" {
  tab = open_tab("/?gallery")
  looped = "4800000-8400000" + "-0000000".repeat(5)
  save_board(tab, "{each(looped, "01-10")}.")
  tab.click("Workshop")
  expect margin(tab, "left") == "127 127 127 119 127 127 124"
}

// Rows and columns count from 1 here, as they do for a screen reader.
fn lit_cells(tab: BrowserTab) -> Text {
  var lit = List<Text>()
  for i, digit in tab.texts(css(".digit")) {
    if digit == "1" { lit.push("({i / 7 + 1},{i % 7 + 1})") }
  }

  lit.join(" ")
}

test "lights slide round the edges and back, and the tool and the carry's direction stay" {
  tab = open_blank()
  tab.click("Carry down")
  use(tab, "Paint", [(0, 0), (0, 1), (1, 6)])
  tab.click("Slide right")
  expect lit_cells(tab) == "(1,2) (1,3) (2,1)" and margin(tab, "left") == "48 64 0 0 0 0 0"
  tab.click("Slide up")
  expect lit_cells(tab) == "(1,1) (7,2) (7,3)" and margin(tab, "up") == "64 1 1 0 0 0 0"
  expect is_chosen(tab, "Paint") and is_chosen(tab, "Carry down")
  for label in ["Slide down", "Slide left"] { tab.click(label) }
  expect lit_cells(tab) == "(1,1) (1,2) (2,7)"
}

test "bends and glass slide with their cells" {
  tab = open_blank()
  use(tab, "Paint", [(3, 0), (3, 1)])
  use(tab, "Bend /", [(3, 0)])
  use(tab, "Glass", [(3, 1)])
  tab.click("Slide left")
  expect tab.attribute(cell(3, 6), "aria-label") == "row 4, column 7: lit, rising bend"
  expect tab.attribute(cell(3, 0), "aria-label") == "row 4, column 1: lit, under glass"
  expect tab.attribute(cell(3, 1), "aria-label") == "row 4, column 2: dark"
  use(tab, "Drop", [(3, 0)])
  expect text_of(tab, ".notice") == "That cell is under glass. Send a carry to it."
  expect margin(tab, "left") == "0 0 0 65 0 0 0"
}

test "a pipe slides down with its rows, and stays put when the board slides sideways" {
  tab = open_blank()
  use(tab, "Paint", [(6, 0)])
  use(tab, "Pipe", [(6, 0), (0, 6)])
  tab.click("Slide down")
  route = "M50 50L-26 50L-26 100L726 100L726 150L650 150"
  expect lit_cells(tab) == "(1,1)" and tab.attribute(css(".pipe"), "d") == route
  for (at, drains) in [("-6 650", 1), ("706 50", 1), ("-6 50", 0), ("706 150", 0)] {
    expect tab.count(css(".drain[transform='translate({at})']")) == drains
  }

  use(tab, "Drop", [(0, 0)])
  wait(2s)
  expect lit_cells(tab) == "(2,7)"
  tab.click("Slide right")
  expect lit_cells(tab) == "(2,1)" and tab.attribute(css(".pipe"), "d") == route
}

test "each slide is one step, which is saved and shared by tabs" {
  first = open_blank()
  use(first, "Paint", [(2, 2)])
  for _ in 0..2 { first.click("Slide down") }
  first.reload()
  second = open_tab("/?workshop")
  expect lit_cells(first) == "(5,3)" and lit_cells(second) == "(5,3)"
  second.click("Undo")
  expect lit_cells(first) == "(4,3)" and lit_cells(second) == "(4,3)"
  first.click("Undo")
  expect lit_cells(first) == "(3,3)" and lit_cells(second) == "(3,3)"
  first.click("Redo")
  expect lit_cells(first) == "(4,3)" and lit_cells(second) == "(4,3)"
}

test "sliding a blank board is no step, but forgets a half-laid pipe" {
  tab = open_blank()
  use(tab, "Pipe", [(1, 0)])
  tab.click("Slide down")
  tab.click(cell(4, 6))
  expect tab.count(css(".pipe")) == 0
  expect text_of(tab, ".notice") == "Now press the end of another row."
  tab.click("Undo")
  expect margin(tab, "left") == "127 127 127 119 127 127 124" and tab.is_disabled("Undo")
}

test "sliding a full row along itself is no step, and keeps what can be redone" {
  tab = open_blank()
  use(tab, "Paint", List.filled_by(7, column => (2, column)))
  for label in ["Slide up", "Undo", "Slide left", "Redo"] { tab.click(label) }
  expect margin(tab, "left") == "0 127 0 0 0 0 0"
  for _ in 0..2 { tab.click("Undo") }
  expect margin(tab, "left") == "0 0 126 0 0 0 0"
}

test "a slide stops the motor, and is a step apart from its run" {
  tab = open_blank()
  tab.click("Run motor")
  expect becomes_true(5s, () => margin(tab, "left") == "0 0 0 0 0 0 5")
  tab.click("Slide down")
  wait(2s)
  expect tab.is_visible("Run motor") and margin(tab, "left") == "5 0 0 0 0 0 0"
  tab.click("Undo")
  expect margin(tab, "left") == "0 0 0 0 0 0 5"
  tab.click("Redo")
  expect margin(tab, "left") == "5 0 0 0 0 0 0"
  tab.click("Run motor")
  expect margin(tab, "left") == "5 0 0 0 0 0 1"
}

test "a slide in the middle of a ripple moves the whole sum, and the motor keeps its own cell" {
  tab = open_blank()
  use(tab, "Paint", [(2, 4), (2, 3), (2, 2)])
  use(tab, "Drop", [(2, 4)])
  expect margin(tab, "left") == "0 0 24 0 0 0 0"
  tab.click("Slide up")
  expect lit_cells(tab) == "(2,2)" and tab.count(css(".spark")) == 0
  tab.click("Run motor")
  expect lit_cells(tab) == "(2,2) (3,5)"
}

test "a slide that would close a loop is refused, and is no step" {
  tab = open_blank()
  use(tab, "Bend /", [(0, 6), (1, 0)])
  use(tab, "Bend \\", [(0, 0), (1, 6)])
  use(tab, "Paint", [(3, 3)])
  tab.click("Slide right")
  expect tab.has_text(css(".notice"), "circle forever") and tab.count(css(".loop path")) == 4
  expect tab.attribute(cell(0, 6), "aria-label") == "row 1, column 7: dark, rising bend"
  expect lit_cells(tab) == "(4,4)"
  tab.click("Slide down")
  expect lit_cells(tab) == "(5,4)" and tab.count(css(".loop path")) == 0
  for _ in 0..2 { tab.click("Undo") }
  expect lit_cells(tab) == "" and tab.count(css(".bend")) == 4
}
