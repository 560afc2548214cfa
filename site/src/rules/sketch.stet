// Boards and pictures are written in the source as rows of characters, with a space between rows.
import ./grid { Cell, Direction, Grid, Index, Lights }
import ./layout { Layout, Pipe, RowEnd, Step }

// In a picture, "#" is a lit cell.
pub fn lights(sketch: Str) -> Lights { Set.of(marked(sketch, '#')) }

// In a layout, "/" and "\" are bends, and "o" is glass.
pub fn layout_of(sketch: Str, pipes: [Pipe] = []) -> Layout {
  var drawn = Layout { grid: grid_of(sketch), pipes, glass: Set.of(marked(sketch, 'o')) }
  for cell in marked(sketch, '/') { drawn.bends[cell] = :rising }
  for cell in marked(sketch, '\\') { drawn.bends[cell] = :falling }
  drawn
}

// A drop is its row, its column and an arrow, as in "04← 31↑".
pub fn drops(sketch: Str) -> List<Step> {
  sketch.words().list().map(word => {
    heading = Direction.all.first_where(it => word.ends_with(it.arrow)) else panic("no arrow")
    Step { cell: Cell { row: word[0] - '0', column: word[1] - '0' }, heading }
  })
}

pub fn grid_of(sketch: Str) -> Grid {
  rows = sketch.words().list()
  Grid { width: rows[0].size, height: rows.size }
}

pub fn left_of(row: Index) -> RowEnd { RowEnd { row, is_left: true } }
pub fn right_of(row: Index) -> RowEnd { RowEnd { row, is_left: false } }

fn marked(sketch: Str, mark: u8) -> List<Cell> {
  rows = sketch.words().list()
  grid_of(sketch).cells().filter(cell => rows[cell.row][cell.column] == mark)
}
