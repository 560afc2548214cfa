import random
import test_tabs { BrowserTab, css, open_tab, wait }
import ./helpers { cell, digits, make_drops, save_board, text_of }
import ./rules/board { Loop, all_steps }
import ./rules/codes { design_code, puzzle_code }
import ./rules/design { blank, full_grid }
import ./rules/layout { Bend, RowEnd }
import ./rules/puzzle { Puzzle }
import ./rules/sums { sums_of }

with test_tabs

test "the tape writes out the drop that's aimed, or else the last one" {
  tab = open_tab("/")
  tab.click(cell(4, 5))
  wait(2s)
  tab.hover(cell(1, 4))
  expect text_of(tab, ".tape h2, .tape h3") == "If you drop here | Row 2 ←"
  expect text_of(tab, ".figure") == "1111111 127 | + 0000100 4 | = 10000011 131"
  expect text_of(tab, ".remark") == "128 goes down the drain, leaving 3"
  tab.hover("Carry up")
  expect text_of(tab, ".tape h2, .tape h3") == "Your last drop | Row 5 ←"
  expect text_of(tab, ".sum p") == "0011011 27 | + 0000010 2 | = 0011101 29"
}

test "the tape has a sum for each run of a carry that goes through pipes" {
  tab = open_tab("/?puzzle=dice")
  make_drops(tab, "21←")
  tab.hover("Undo")
  expect digits(tab, 3) == "001 000 001"
  expect text_of(tab, ".sum h3") == "Row 3 ← | Row 2 ← | Row 1 ←"
  expect tab.texts(css(".sum p")) == [
    "111 7",
    "+ 010 2",
    "= 1001 9",
    "8 goes into the pipe, leaving 1. The carried one is worth 1 in row 2.",
    "7 + 1 = 8",
    "8 goes into the pipe, leaving 0. The carried one is worth 1 in row 1.",
    "0 + 1 = 1",
  ]
}

test "the tape says when a carry goes round a bend, and names each line that it runs along" {
  tab = open_tab("/?puzzle=tick")
  tab.click("Carry up")
  tab.hover(cell(2, 1))
  expect text_of(tab, ".sum h3") == "Column 2 ↑ | Row 2 → | Column 4 ↓"
  expect tab.texts(css(".sum p")) == [
    "01101 13",
    "+ 00100 4",
    "= 10001 17",
    "16 goes round the bend, leaving 1. The carried one is worth 4 in row 2.",
    "44 + 4 = 48",
    "16 goes round the bend, leaving 32. The carried one is worth 4 in column 4.",
    "20 + 4 = 24",
  ]
}

test "the tape follows a carry that crosses its own path" {
  tab = open_tab("/?shared=590-911-010..1-22l")
  tab.hover(cell(1, 2))
  expect text_of(tab, ".sum h3") == "Row 2 ← | Column 1 ↑ | Row 1 → | Column 2 ↓"
  expect tab.texts(css(".sum p")).last() == "4 + 2 = 6"
}

test "the tape says so when a bend turns a carry straight down a drain" {
  tab = open_tab("/?puzzle=music")
  tab.click("Carry down")
  tab.hover(cell(0, 0))
  expect text_of(tab, ".remark") == "8 goes round the bend and down the drain, leaving 48"
}

test "the tape says so when a bend turns a carry straight into a pipe" {
  tab = open_tab("/?shared=90-10-00.0l2l.1-21l")
  tab.click("Carry up")
  tab.hover(cell(1, 0))
  expect text_of(tab, ".sum h3") == "Column 1 ↑ | Row 3 →"
  expect text_of(tab, ".remark")
    == "8 goes round the bend and into the pipe, leaving 0. The carried one is worth 1 in row 3."
}

test "the tape says what the one that leaves the spiral's bottom row is worth in the next line" {
  tab = open_tab("/?workshop")
  tab.hover(cell(6, 4))
  expect tab.texts(css(".remark")).first()
    == "128 goes round the bend, leaving 0. The carried one is worth 2 in column 1."
}

// Opens a random board, in the workshop or as a puzzle, and points at the drop with the most sums.
fn aim_at_long_carry(seed: Int, is_puzzle: Bool = false) -> BrowserTab {
  var rng = random.new(seed), design = blank()
  for _ in 0..3 {
    ends = List.filled_by(2, _ => RowEnd { row: rng.below(7), is_left: rng.chance(0.5) })
    _ = design.add_pipe(ends[0], ends[1]) catch Loop(_) { continue }
  }

  for place in full_grid.cells() {
    if rng.chance(0.9) { design.toggle_light(place) }
    if rng.chance(0.3) {
      design.toggle_bend(place, Bend.all[rng.below(2)]) catch Loop(_) { continue }
    }
  }

  drop = all_steps(design.board.layout).max_by(it => sums_of(design.board, design.lit, it).size)
    else panic("the board has no cells")
  tab = open_tab("/?workshop")
  save_board(tab, design_code(design))
  if is_puzzle {
    puzzle = Puzzle.drawn_by("", design.board, design.lit, [drop]) else panic("it drew nothing")
    tab.visit("/?shared={puzzle_code(puzzle)}")
  }

  tab.click("Carry {drop.heading.name}")
  tab.hover(cell(drop.cell.row, drop.cell.column))
  tab
}

test "on any board, each sum adds just what the remark above it says, in the line that it names" {
  tab = aim_at_long_carry(each(0..20))
  (lines, remarks) = (tab.texts(css(".sum h3")), tab.texts(css(".remark")))
  additions = tab.texts(css(".sum p:not(.figure, .remark)"))
  expect additions.size == lines.size - 1 and additions.size >= 2
  for i, addition in additions {
    added = addition.words().list()[2]
    expect remarks[i].ends_with(
      " is worth {added} in {lines[i + 1].lower_ascii().cut_last(' ').0}."
    )
  }

  expect remarks.count(remark => remark.contains("worth")) == additions.size
}

const window_height = 800.0

fn page_height(tab: BrowserTab) -> F64 { tab.bounding_box(css("html")).height }

// The positions of the sums that are wholly in the window, and not hidden by the first or the last.
fn sums_in_view(tab: BrowserTab) -> List<Int> {
  (tape, sums) = (tab.bounding_box(css(".tape")), tab.bounding_boxes(css(".sum")))
  var found = List<Int>()
  for i, sum in sums {
    top = if i == 0 { max(tape.y, 0.0) } else { sums[0].y + sums[0].height }
    bottom = if i == sums.size - 1 { tape.y + tape.height } else { sums[sums.size - 1].y }

    // A browser scrolls by whole pixels.
    if sum.y > top - 1.0 and sum.y + sum.height < min(bottom, window_height) + 1.0 { found.push(i) }
  }

  found
}

test "the spiral's tape fits the window and shows both ends, and the rest scrolls after the drop" {
  set_time_limit(120s)
  tab = open_tab("/?workshop")
  tab.click("Spiral")
  expect page_height(tab) == window_height
  tab.hover(cell(6, 4))
  expect page_height(tab) == window_height
  sums = tab.texts(css(".sum"))
  expect sums.size == 13 and sums[12] == "Row 4 ← 0 + 8 = 8"
  expect sums[0].starts_with("Row 7 ← 1111100 124 + 0000100 4 = 10000000 128 ")
  expect [0, 12].all(end => sums_in_view(tab).has(end))

  tab.click(cell(6, 4))
  tab.hover(css(".tape"))
  wait(10s)
  expect tab.texts(css(".sum")) == sums
  var seen = Set<Int>()
  for _ in 0..15 {
    for position in sums_in_view(tab) { seen.add(position) }
    tab.scroll_by(css(".tape .middle"), 0.0, 100.0)
  }

  expect seen.size == 13 and page_height(tab) == window_height
}

test "on any board and either screen, the tape shows both ends and doesn't lengthen the page" {
  set_time_limit(120s)
  tab = aim_at_long_carry(each(0..6), is_puzzle: each(false, true))
  expect page_height(tab) == window_height
  expect [0, tab.count(css(".sum")) - 1].all(end => sums_in_view(tab).has(end))
}
