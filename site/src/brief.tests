import random
import test_tabs { BrowserTab, css, open_tab, wait }
import ./helpers { cell, goals, make_drops, open_muted, text_of }
import ./rules/board { all_steps }
import ./rules/codes { puzzle_code }
import ./rules/grid { Grid }
import ./rules/helpers as boards { any_board, any_lights }
import ./rules/levels
import ./rules/puzzle { Puzzle, can_drop_on, replay }

with test_tabs

// How many outlines, blue cells, cells spoken of as in the picture, and small pictures there are.
fn giveaways(tab: BrowserTab) -> List<Int> {
  [".wanted", ".stray", `[aria-label*="in the picture"]`, ".thumbnail"].map(
    it => tab.count(css(it))
  )
}

test "the picture appears when the winning ripple ends, and Undo or Play again hides it" {
  tab = open_muted("/?puzzle=heart&by=numbers")
  (hidden, shown) = ([0, 0, 0, 0], [27, 0, 27, 1])
  expect giveaways(tab) == hidden
  make_drops(tab, "23← 46←")
  tab.click(cell(5, 6))
  wait(300ms)
  expect giveaways(tab) == hidden
  wait(1s)
  expect giveaways(tab) == shown and tab.count(css(".ledger")) == 0
  tab.press("z")
  expect giveaways(tab) == hidden
  tab.press("y")
  expect giveaways(tab) == shown
  tab.click("Play again")
  expect giveaways(tab) == hidden and tab.count(css(".ledger")) == 1
}

// What the page shows and says, apart from the goals and the ledger.
fn all_but_goals(tab: BrowserTab, grid: Grid) -> List<Text> {
  var found = tab.texts(css(".brief, .controls, .tape, .preview, .digit, .margin > text"))
  for at in grid.cells() {
    wheel = css(".wheel[transform='translate({100 * at.column + 50} {100 * at.row + 50})']")
    found.push(tab.attribute(wheel, "class") else panic("a wheel has a class"))
    found.push(tab.name_of(cell(at.row, at.column)))
  }

  found
}

test "two pictures with the same start look and sound the same, whichever cell is pointed at" {
  grid = Grid { width: 3, height: 2 }
  first = open_tab("/?shared=011-100..2-02l-10d&by=numbers")
  second = open_tab("/?shared=011-100..2-00l-11l&by=numbers")
  expect all_but_goals(first, grid) == all_but_goals(second, grid)
  for at in grid.cells() {
    for tab in [first, second] { tab.hover(cell(at.row, at.column)) }
    expect all_but_goals(first, grid) == all_but_goals(second, grid)
  }
}

// Two puzzles that differ only in their pictures.
fn any_twins(edit rng: random.Rng) -> (Puzzle, Puzzle) {
  loop {
    board = any_board(edit rng)
    start = any_lights(board, 0.6, edit rng)
    steps = all_steps(board.layout).filter(step => can_drop_on(board, step.cell))
    if steps.size < 24 { continue }
    first = Puzzle.drawn_by("", board, start, rng.sample(steps, 4)) else continue
    second = Puzzle.drawn_by("", board, start, rng.sample(steps, 4)) else continue
    if not first.target.same_as(second.target) { return (first, second) }
  }
}

test "on any board, the same drops look the same whatever the picture, until one is drawn" {
  set_time_limit(120s)
  var rng = random.new(each(0..6))
  (puzzle, twin) = any_twins(edit rng)
  first = open_muted("/?shared={puzzle_code(puzzle)}&by=numbers")
  second = open_tab("/?shared={puzzle_code(twin)}&by=numbers")
  expect goals(first, "left") != goals(second, "left")
  for at, drop in puzzle.solution {
    lit = replay(puzzle.board, puzzle.start, puzzle.solution[..at + 1])
    if lit == puzzle.target or lit == twin.target { break }
    for tab in [first, second] {
      make_drops(tab, "{drop.cell.row}{drop.cell.column}{drop.heading.arrow}")
    }

    expect all_but_goals(first, puzzle.grid()) == all_but_goals(second, puzzle.grid())
  }
}

test "just the tips that rely on seeing the picture, or tell of it, have other words in Numbers" {
  set_time_limit(120s)
  tab = open_tab("/")
  var reworded = List<Text>()
  for query in levels.all.map(level => "puzzle={level.picture.name}") + ["shared=01..1-00l"] {
    tab.visit("/?{query}")
    usual = text_of(tab, ".tip")
    tab.click("Numbers")
    tip = text_of(tab, ".tip")
    if tip != usual { reworded.push(text_of(tab, "h1")) }
    expect not ["outline", "blue", "stray", "dark", "picture"].any(word => tip.contains(word))
  }

  expect reworded == ["Heart", "Key", "Teacup", "Anchor", "Eye", "Cat", "Invader", "Untitled"]
}
