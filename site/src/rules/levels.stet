// The puzzles, in the order that teaches the game.
import ./board { Board }
import ./layout { Pipe }
import ./pictures { Picture }
import ./puzzle { Puzzle }
import ./sketch { left_of, right_of }

pub table Chapter | title: Str {
  straight        | "Straight runs"
  bends           | "Bends"
  overflow        | "Overflow"
  glass           | "Under glass"
  everything      | "The whole machine"
}

pub data Level {
  picture: Picture,
  chapter: Chapter,
  tip: Text,
  // Other words for Numbers, if the tip relies on seeing the picture or tells of it.
  numbers_tip: Text? = none,
  layout: Text,
  start: Text,
  pipes: List<Pipe> = [],
  solution: Text,
}

pub fn Level.puzzle(self) -> Puzzle {
  board = Board(sketch.layout_of(@layout, pipes: @pipes)) catch _ { panic("a level has a loop") }
  made = Puzzle.drawn_by(@picture.title, board, sketch.lights(@start), sketch.drops(@solution))
  made else panic("a level's solution isn't allowed")
}

pub fn Level.par(self) -> Size { sketch.drops(@solution).size }

pub const all: List<Level> = [
  Level {
    picture: :heart,
    chapter: :straight,
    tip: "Light the outlines and clear the blue. Press a cell to add one, and a lit cell carries.",
    numbers_tip: "Bring each total to the goal under it. Press a cell to add one, and a lit cell carries.",
    layout: `....... ....... ....... ....... ....... .......`,
    start: ".##.##. ####### ###.### .#####. ..##.## ....###",
    solution: "23← 46← 56←",
  },
  Level {
    picture: :gem,
    chapter: :straight,
    tip: "A carry can run four ways. Pick an arrow first, or just flick the cell.",
    layout: `..... ..... ..... ..... .....`,
    start: "..#.# .#.## #...# ...#. ..#.#",
    solution: "04↓ 31← 44↑",
  },
  Level {
    picture: :smile,
    chapter: :straight,
    tip: "A carry that finds no empty cell goes down the drain at the edge.",
    layout: `....... ....... ....... ....... ....... .......`,
    start: ".....#. ##.###. ..####. .###..# .#.#.#. ..#.#..",
    solution: "10→ 13↓ 25↑ 32←",
  },
  Level {
    picture: :key,
    chapter: :straight,
    tip: "Order matters. Sometimes you have to spoil the picture to finish it.",
    numbers_tip: "Order matters. Sometimes you have to move away from one goal to reach another.",
    layout: `....... ....... ....... ....... .......`,
    start: ".#####. ##.#### #.####. ###.#.. ......#",
    solution: "01→ 06↓ 15← 46↑",
  },
  Level {
    picture: :tick,
    chapter: :bends,
    tip: "A diagonal is a bend. It turns a passing carry, as a mirror would.",
    layout: `...... ./.\.. ...... ...... ...../`,
    start: "...... .###.# .#.### #....# .#.###",
    solution: "21↑ 25↓",
  },
  Level {
    picture: :music,
    chapter: :bends,
    tip: "A carry that starts on a bend leaves in the direction that you chose.",
    layout: `....... ...\... /...... .../.\. ....... .......`,
    start: "#.#.### #.##### #.#...# ..##### #####.# ##..##.",
    solution: "00↓ 15← 43↑",
  },
  Level {
    picture: :sailboat,
    chapter: :bends,
    tip: "One long ripple can do the work of several short ones.",
    layout: `/.\...\ ....... ./..... ....\./ ....... .......`,
    start: "####### .####.# ####.## ####### #..#### .#####.",
    solution: "04→ 11← 21↓ 30↑",
  },
  Level {
    picture: :umbrella,
    chapter: :bends,
    tip: "A carry stops at the first gap, so let an earlier one fill it.",
    layout: `....... ....... ....... /.\./.\ ....... ....... ....\..`,
    start: "##.#.## .#####. #####.# #####.. #.####. ######. #...###",
    solution: "00→ 06← 60↑ 66← 55↑",
  },
  Level {
    picture: :arrow,
    chapter: :overflow,
    tip: "What overflows into a pipe enters the row at its other end.",
    layout: `....... ....... ....... ....... .......`,
    start: "...#### ######. ####### .#.#### ##.....",
    pipes: [Pipe { from: left_of(1), to: right_of(0) }, Pipe { from: left_of(4), to: right_of(3) }],
    solution: "11← 15← 33→",
  },
  Level {
    picture: :fish,
    chapter: :overflow,
    tip: "Pipes work in both directions.",
    layout: `....... ....... ....... ....... .......`,
    start: "####... #.###.# #.####. ####### ..#.###",
    pipes: [
      Pipe { from: left_of(0), to: left_of(1) },
      Pipe { from: right_of(3), to: right_of(4) },
      Pipe { from: left_of(3), to: right_of(2) },
    ],
    solution: "01← 30← 35→ 26↓",
  },
  Level {
    picture: :teacup,
    chapter: :overflow,
    tip: "Start from a dark cell of the picture, and trace the track backward.",
    numbers_tip: "Work out where a line's goal needs a one, and trace the track backward.",
    layout: `......\ ....... ....... ....... ....... ....../`,
    start: ".#.#### .####.# ######. #####.# ####### .##.###",
    pipes: [Pipe { from: left_of(1), to: right_of(0) }, Pipe { from: left_of(5), to: right_of(4) }],
    solution: "06→ 14← 04→ 46↓",
  },
  Level {
    picture: :anchor,
    chapter: :overflow,
    tip: "Make each drop do two jobs: clear some strays, and land somewhere useful.",
    numbers_tip: "Make each drop do two jobs: lower totals that are too high, and land somewhere useful.",
    layout: `....... ....... ./...\. ....... ....... ....... .......`,
    start: "#.##... .###.#. ##.#### ####### #..##.# ##.#### .####..",
    pipes: [Pipe { from: left_of(0), to: left_of(3) }, Pipe { from: right_of(2), to: right_of(3) }],
    solution: "20→ 54↑ 02← 15↓ 65←",
  },
  Level {
    picture: :dice,
    chapter: :glass,
    tip: "You can't drop a one on glass. Only a carry can get under it.",
    layout: `ooo ooo ...`,
    start: "... ### ###",
    pipes: [Pipe { from: left_of(2), to: right_of(1) }, Pipe { from: left_of(1), to: right_of(0) }],
    solution: "20↑ 20← 22↑ 21→",
  },
  Level {
    picture: :eye,
    chapter: :glass,
    tip: "What's under the glass has to be swept out from the side.",
    numbers_tip: "The ledger ignores glass, so you may have to send a carry in from the side.",
    layout: `....... ..ooo.. ..ooo.. ..ooo.. .......`,
    start: "..####. ..##### ####.## .#...#. ..###..",
    solution: "16← 05↓ 21→ 25←",
  },
  Level {
    picture: :hourglass,
    chapter: :glass,
    tip: "The bends lead in under the glass.",
    layout: `..... .ooo. /.o.\ ..o.. .ooo. .....`,
    start: "##### ###.. ##### ###.# ##### ##.##",
    solution: "10→ 31↑ 44↑ 40↑ 52←",
  },
  Level {
    picture: :house,
    chapter: :glass,
    tip: "Deal with the glass first, since you can mend the rest directly.",
    layout: `/.....\ ...o... ..ooo.. ..ooo.. ..ooo.. .......`,
    start: "####### #.##.#. ##.#.#. ##.#.## .#...#. ..####.",
    pipes: [Pipe { from: left_of(2), to: right_of(1) }],
    solution: "03↓ 04→ 10↑ 20← 51←",
  },
  Level {
    picture: :tulip,
    chapter: :everything,
    tip: "You've met every part. Now they work together.",
    layout: `.ooooo. .ooooo. ....... /.....\ ....... .\.../. .......`,
    start: ".#.#.## .###### .####.# ####.## .#.#### ..##.## ###..#.",
    pipes: [Pipe { from: left_of(2), to: right_of(3) }, Pipe { from: left_of(6), to: right_of(5) }],
    solution: "06↓ 21← 32← 36← 34↓ 65↑",
  },
  Level {
    picture: :cat,
    chapter: :everything,
    tip: "Five cells are dark, so only one of your six drops can be spared.",
    numbers_tip: "Write each goal in binary, and plan where your carries have to land.",
    layout: `..../.\ ooo.... ooo./.. ....... ....... ...\...`,
    start: "#.#.##. ###.#.. #####.# ######. .#..#.# #.#####",
    pipes: [Pipe { from: left_of(3), to: left_of(5) }, Pipe { from: right_of(4), to: right_of(5) }],
    solution: "06← 23→ 30← 52↑ 54← 56→",
  },
  Level {
    picture: :rocket,
    chapter: :everything,
    tip: "Follow each pipe to its far end before you begin.",
    layout: `./...\. ..ooo.. ..ooo.. ..ooo.. .\...\. ....... .......`,
    start: "###.##. ####### .#..##. .#####. .#.#### ######. #..#.#.",
    pipes: [
      Pipe { from: left_of(2), to: right_of(1) },
      Pipe { from: left_of(5), to: left_of(6) },
      Pipe { from: right_of(3), to: right_of(6) },
    ],
    solution: "00↓ 02← 16→ 21→ 46← 50←",
  },
  Level {
    picture: :invader,
    chapter: :everything,
    tip: "Six dark cells, and seven drops. Good luck!",
    numbers_tip: "Twenty-eight goals, and seven drops. Good luck!",
    layout: `/..\..\ ....... ..ooo.. ..ooo.. ....... .../... .\.../.`,
    start: ".###..# ..####. #.#.#.# ##.#.## ###.### #...#.# ###.###",
    pipes: [
      Pipe { from: left_of(1), to: right_of(0) },
      Pipe { from: left_of(2), to: left_of(6) },
      Pipe { from: right_of(1), to: right_of(6) },
    ],
    solution: "02→ 15↓ 43← 52← 61← 65→ 26↑",
  },
]
