import test_tabs { css, open_tab, wait }
import ../helpers { cell, open_muted }

with test_tabs

// Fish is 7 cells by 5. Its pipes join the left ends of rows 0 and 1, the right ends of rows 3 and
// 4, and the left of row 3 to the right of row 2.
const fish = "/?puzzle=fish"

test "a drain is drawn at each end of a line that has no pipe, and nowhere else" {
  tab = open_tab(fish)
  var expected: List<(Int, Int)> = [(-6, 250), (-6, 450), (706, 50), (706, 150)]
  for x in 50..700 by 100 { expected.extend([(x, -6), (x, 506)]) }
  for (x, y) in expected {
    expect tab.is_visible(css(".drain[transform='translate({x} {y})']"))
  }

  expect tab.count(css(".drain")) == expected.size
}

test "each pipe is drawn between its own two ends, in a lane and a color of its own" {
  tab = open_tab(fish)
  routes = [
    "M50 50L-26 50L-26 150L50 150",
    "M650 350L738 350L738 450L650 450",
    "M50 350L-50 350L-50 304L750 304L750 250L650 250",
  ]
  for index, route in routes {
    expect tab.is_visible(css(".pipe-{index}"))
    expect tab.attribute(css(".pipe-{index}"), "d") == route
    expect tab.count(css(".casing[d='{route}']")) == 1
  }

  expect tab.count(css(".pipe")) == 3
}

test "a carry is previewed along the pipe that it takes, and its sparks go the same way" {
  tab = open_muted(fish)
  route = "M24 350L-50 350L-50 304L750 304L750 250L676 250"
  tab.hover(cell(3, 0))
  expect tab.attribute(css(".hop"), "d") == route
  expect tab.count(css(`.preview .ring[x="606"][y="206"]`)) == 1
  tab.click(cell(3, 0))
  wait(400ms)
  expect tab.attribute(css(".spark"), "d") == route
  expect tab.count(css(`.sparks .ring[x="606"][y="206"]`)) == 1
}

test "each cell's button lies over its own wheel, which shows its light, its outline and its glass" {
  tab = open_tab("/?puzzle=cat")
  start = "#.#.##. ###.#.. #####.# ######. .#..#.# #.#####".words().list()
  picture = "#.#.... ###...# ###...# .#####. .#####. .#...#.".words().list()
  for row in 0..6 {
    for column in 0..7 {
      (x, y) = (100 * column, 100 * row)
      (is_lit, is_wanted) = (start[row][column] == '#', picture[row][column] == '#')
      wheel = ".wheel[transform='translate({x + 50} {y + 50})']"
      expect tab.count(css("#cell-{row}-{column}[x='{x}'][y='{y}']")) == 1
      expect tab.texts(css("{wheel} .digit")) == ["{Int(is_lit)}"]
      expect tab.count(css("{wheel}.lit")) == Int(is_lit)
      expect tab.count(css("{wheel}.wanted")) == Int(is_wanted)
      expect tab.count(css("{wheel}.stray")) == Int(is_lit and not is_wanted)
      expect tab.count(css("{wheel} .glass")) == Int(row is 1 | 2 and column < 3)
    }
  }
}
