// The words for a cell, in a hint and for a screen reader.
import ../rules/grid { Cell, Lights }
import ../rules/layout { Layout }

pub fn name_of(cell: Cell) -> Text { "row {cell.row + 1}, column {cell.column + 1}" }

pub fn describe(
  layout: Layout,
  lit: Lights,
  target: read Lights?,
  marks: Set<Cell>,
  cell: Cell,
) -> Text {
  var words = "{name_of(cell)}: {if lit.has(cell) { "lit" } else { "dark" }}"
  if target is some(picture) and picture.has(cell) { words += ", in the picture" }
  if layout.bends.get(cell) is some(bend) { words += ", {bend.name} bend" }
  if layout.glass.has(cell) { words += ", under glass" }
  if marks.has(cell) { words += ", marked" }
  words
}
