import ./rules/grid { Grid, Lights }

pub view Thumbnail(grid: Grid, lit: Lights, label: Str) {
  <svg
    class="thumbnail"
    viewBox="0 0 {grid.width * 10} {grid.height * 10}"
    role="img"
    aria-label={label}
  >
    for cell in grid.cells() key (cell.row, cell.column) {
      <rect
        class.on={lit.has(cell)}
        x={cell.column * 10 + 1}
        y={cell.row * 10 + 1}
        width="8.6"
        height="8.6"
        rx="1.8"
      />
    }
  </svg>
}
