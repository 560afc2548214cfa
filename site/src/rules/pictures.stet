// The pictures that puzzles ask for. sketch.stet reads them. A lucky number picks its picture by
// position, so adding or moving a row here changes the puzzles in links that have been sent.

pub table Picture | title: Str  | sketch: Str {
  heart           | "Heart"     | ".##.##. ####### ####### .#####. ..###.. ...#..."
  gem             | "Gem"       | "..#.. .#.#. #...# .#.#. ..#.."
  smile           | "Smile"     | "....... ..#.#.. ..#.#.. #.....# .#...#. ..###.."
  key             | "Key"       | "....... ###.... #.##### ###.#.# ......."
  tick            | "Tick"      | "...... .....# ....#. #..#.. .##..."
  music           | "Music"     | "..##### ..#...# ..#...# ..#...# ###.### ##..##."
  sailboat        | "Sailboat"  | "...#... ...##.. ...###. ...#... ####### .#####."
  umbrella        | "Umbrella"  | "..###.. .#####. ####### ...#... ...#... .#.#... ..#...."
  arrow           | "Arrow"     | "..#.... .#..... ####### .#..... ..#...."
  fish            | "Fish"      | "..##... .####.# #.####. .####.# ..##..."
  teacup          | "Teacup"    | ".#.#... ....... ####### #####.# ######. .###..."
  anchor          | "Anchor"    | "...#... ..###.. ...#... ...#... #..#..# ##.#.## .#####."
  dice            | "Dice"      | "#.# .#. #.#"
  eye             | "Eye"       | "..###.. .#...#. #..#..# .#...#. ..###.."
  hourglass       | "Hourglass" | "##### .#.#. ..#.. ..#.. .###. #####"
  house           | "House"     | "...#... ..#.#.. .#...#. ##...## .#.#.#. .#####."
  tulip           | "Tulip"     | ".#.#.#. .#####. ..###.. ...#... ##.#.## ..###.. ...#..."
  cat             | "Cat"       | "#.#.... ###...# ###...# .#####. .#####. .#...#."
  rocket          | "Rocket"    | "...#... ..###.. ..#.#.. ..###.. ..###.. .#####. .#.#.#."
  invader         | "Invader"   | ".#...#. ..#.#.. .#####. ##.#.## ####### #.#.#.# ..#.#.."
}
