import random
import test_tabs { css, open_tab, wait }
import ./helpers { cell, digits, make_drops, margin, open_muted, text_of }

with test_tabs

const heart_start = "0110110 1111111 1110111 0111110 0011011 0000111"

test "the first screen shows the board, its totals and the picture" {
  tab = open_tab("/")
  expect digits(tab, 7) == heart_start
  expect margin(tab, "left") == "54 127 119 62 27 7"
  expect margin(tab, "right") == "54 127 119 62 108 112"
  expect margin(tab, "up") == "24 60 62 22 61 63 27"
  expect margin(tab, "down") == "6 15 31 26 47 63 54"
  expect (text_of(tab, "#drops"), text_of(tab, "#par")) == ("0", "3")
  expect tab.count(css(".target .on")) == 27 and tab.count(css(".wheel.wanted")) == 27
  expect tab.count(css(".wheel.stray")) == 5 and tab.count(css(".drain")) == 26
}

test "README.md's first game goes as it says" {
  tab = open_muted("/?puzzle=heart")
  make_drops(tab, "23←")
  expect margin(tab, "left") == "54 127 127 62 27 7"
  make_drops(tab, "46←")
  expect margin(tab, "left") == "54 127 127 62 28 7"
  tab.hover(cell(5, 6))
  expect text_of(tab, ".tape h2, .tape h3, .figure")
    == "If you drop here | Row 6 ← | 0000111 7 | + 0000001 1 | = 0001000 8"
  make_drops(tab, "56←")
  expect text_of(tab, "#verdict") == "Drawn in 3 drops, right on par!"
}

test "a drop adds to the total that its carry runs toward" {
  tab = open_tab("/")
  tab.click(cell(5, 6))
  wait(2s)
  expect margin(tab, "left") == "54 127 119 62 27 8"
  tab.click("Carry up")
  tab.click(cell(2, 0))
  wait(2s)
  expect margin(tab, "up") == "32 60 62 23 60 62 26"
  expect text_of(tab, "#drops") == "2"
}

test "a carry ripples one cell at a time, and the total follows it" {
  tab = open_tab("/")
  tab.click(cell(5, 6))
  wait(60ms)
  for (row, total) in [("0000110", 6), ("0000100", 4), ("0000000", 0), ("0001000", 8)] {
    expect digits(tab, 7).ends_with(row) and margin(tab, "left") == "54 127 119 62 27 {total}"
    wait(120ms)
  }
}

test "drops that are made during a ripple all count" {
  tab = open_tab("/")
  for _ in 0..9 { tab.click(cell(5, 6)) }
  wait(2s)
  expect margin(tab, "left") == "54 127 119 62 27 16" and text_of(tab, "#drops") == "9"
}

test "pointing at a cell shows what the drop is worth and where it would land" {
  tab = open_tab("/")
  tab.hover(cell(5, 5))
  expect text_of(tab, ".worth") == "+2" and tab.count(css(".hop")) == 2
  expect (tab.attribute(css(".ring"), "x"), tab.attribute(css(".ring"), "y")) == ("306", "506")
  expect digits(tab, 7) == heart_start
  tab.hover("Carry up")
  expect tab.count(css(".preview")) == 0
}

test "Undo takes back a drop in mid-ripple, or a restart, and Redo makes it again" {
  tab = open_tab("/")
  expect tab.is_disabled("Undo") and tab.is_disabled("Redo") and tab.is_disabled("Restart")
  tab.click(cell(1, 6))
  wait(200ms)
  tab.click("Undo")
  expect digits(tab, 7) == heart_start
  wait(2s)
  expect digits(tab, 7) == heart_start and text_of(tab, "#drops") == "0"
  tab.click("Redo")
  tab.click("Restart")
  expect digits(tab, 7) == heart_start
  tab.click("Undo")
  expect margin(tab, "left") == "54 0 119 62 27 7" and text_of(tab, "#drops") == "1"
}

test "the shortcuts work before anything has the focus" {
  tab = open_tab("/")
  tab.press("d")
  tab.click(cell(5, 4))
  wait(2s)
  expect margin(tab, "right") == "54 127 119 62 108 0"
  tab.press("z")
  expect digits(tab, 7) == heart_start
}

test "bends are drawn the way that they turn a carry" {
  tab = open_tab("/?puzzle=tick")
  expect tab.attribute(css(`[transform="translate(150 150)"] .bend`), "d") == "M-30 30L30 -30"
  expect tab.attribute(css(`[transform="translate(350 150)"] .bend`), "d") == "M-30 -30L30 30"
  make_drops(tab, "21↑")
  expect digits(tab, 6) == "000000 000001 000011 100101 010111"
}

test "a drop on glass is explained, and costs nothing" {
  tab = open_tab("/?puzzle=dice")
  expect tab.count(css(".glass")) == 6
  tab.click(cell(1, 1))
  expect text_of(tab, ".notice") == "That cell is under glass. Send a carry to it."
  expect text_of(tab, "#drops") == "0" and tab.is_disabled("Undo")
}

test "each total stands at its own end of its line, and those that the carry runs toward stand out" {
  tab = open_tab("/")
  expect text_of(tab, `.margin [x="-55"][y="550"], .margin [x="755"][y="550"]`) == "7 | 112"
  expect text_of(tab, `.margin [x="50"][y="-44"], .margin [x="50"][y="644"]`) == "24 | 6"
  tab.click("Carry down")
  expect text_of(tab, ".ahead text") == "6 | 15 | 31 | 26 | 47 | 63 | 54"
}

test "the small picture has the target's cells, and no others" {
  tab = open_tab("/?puzzle=tick")
  expect tab.count(css(".target .on")) == 6
  for (x, y) in [(51, 11), (41, 21), (1, 31), (31, 31), (11, 41), (21, 41)] {
    expect tab.count(css(".target .on[x='{x}'][y='{y}']")) == 1
  }
}

test "each letter chooses its direction, and R restarts and Y redoes" {
  tab = open_muted("/")
  for (key, name) in [("w", "up"), ("a", "left"), ("s", "down"), ("d", "right")] {
    tab.press(key)
    expect tab.name_of(css(`.compass [aria-pressed="true"]`)) == "Carry {name}"
  }

  tab.click(cell(0, 0))
  for (key, drops) in [("r", "0"), ("z", "1"), ("y", "0")] {
    tab.press(key)
    expect text_of(tab, "#drops") == drops
  }
}

test "a screen reader hears what's left to do, and each cell's parts" {
  tab = open_muted("/")
  expect text_of(tab, ".notice") == "3 to light, 5 to clear."
  tab.press_in(cell(5, 6), "space")
  expect text_of(tab, ".notice") == "2 to light, 2 to clear."
  tab.visit("/?puzzle=cat")
  expect tab.name_of(cell(0, 6)) == "row 1, column 7: dark, falling bend"
  expect tab.name_of(cell(1, 0)) == "row 2, column 1: lit, in the picture, under glass"
}

// The drops all go on the bottom row, so the picture is never finished.
type Press = drop | undo | redo | restart

test "any drops, undos and restarts, even in mid-ripple, leave the total that plain sums do" {
  set_time_limit(120s)
  tab = open_muted("/")

  // Each version is a total and its count of drops.
  var now = (7, 0), earlier = List<(Int, Int)>(), later = List<(Int, Int)>()
  var rng = random.new(each(0..4))
  for _ in 0..80 {
    press = if rng.chance(0.4) { Press.drop } else { Press.all[rng.below(4)] }
    match press {
      :drop => {
        place = rng.below(7)
        tab.click(cell(5, 6 - place))
        earlier.push(now)
        later.clear()
        now = ((now.0 + 2.pow(place)) % 128, now.1 + 1)
      }
      :restart => {
        tab.press("r")
        if now.1 == 0 { continue }
        earlier.push(replace(edit now, (7, 0)))
        later.clear()
      }
      :undo => {
        tab.press("z")
        if earlier.pop() is some(version) { later.push(replace(edit now, version)) }
      }
      :redo => {
        tab.press("y")
        if later.pop() is some(version) { earlier.push(replace(edit now, version)) }
      }
    }

    expect text_of(tab, "#drops") == "{now.1}"
    if rng.chance(0.5) { continue }
    wait(2s)
    expect margin(tab, "left") == "54 127 119 62 27 {now.0}"
  }
}
