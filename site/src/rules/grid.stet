// Cells, directions and the rectangle that they lie in.

// A board any wider wouldn't fit under a thumb on a phone.
pub const max_side = 7

pub type Side = Int where 1 <= it <= max_side
pub type Index = Int where 0 <= it < max_side

pub table Direction | dx: Int | dy: Int | arrow: Str {
  left              | -1      | 0       | "←"
  up                | 0       | -1      | "↑"
  down              | 0       | 1       | "↓"
  right             | 1       | 0       | "→"
}

pub fn Direction.is_horizontal(self) -> Bool { self is :left | :right }

pub table opposite(direction: Direction) -> Direction {
  :left  => :right
  :right => :left
  :up    => :down
  :down  => :up
}

pub data Cell { row: Index, column: Index }

// The cells that hold a one.
pub type Lights = Set<Cell>

pub data Grid { width: Side, height: Side }

pub fn Grid.has(self, cell: Cell) -> Bool { cell.row < @height and cell.column < @width }

// Every cell, in reading order.
pub fn Grid.cells(self) -> List<Cell> {
  claim every cell: Cell { result.has(cell) == @has(cell) }

  var cells = List<Cell>()
  for row in 0..@height {
    for column in 0..@width { cells.push(Cell { row, column }) }
  }

  cells
}

// Returns none at the grid's edge.
pub fn Grid.neighbor(self, cell: Cell, direction: Direction) -> Cell? {
  row = cell.row + direction.dy
  column = cell.column + direction.dx
  if 0 <= row < @height and 0 <= column < @width { Cell { row, column } } else { none }
}
