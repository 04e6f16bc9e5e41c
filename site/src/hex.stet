// A grid of hexagons that lie in rows. Columns count in half cells, so the cells of one row are two
// columns apart, and the next row is shifted by one.
pub data Cell { column: Int, row: Int }

// Whether one step leads from a cell to another, through one of a hexagon's six sides.
pub spec fn is_adjacent(cell: Cell, other: Cell) -> Bool {
  step = (other.column - cell.column, other.row - cell.row)
  step == (2, 0)
    or step == (1, 1)
    or step == (-1, 1)
    or step == (-2, 0)
    or step == (-1, -1)
    or step == (1, -1)
}

pub fn Cell.touches(self, other: Cell) -> Bool {
  claim result == is_adjacent(self, other)

  across = (@column - other.column).abs()
  down = (@row - other.row).abs()
  (down == 0 and across == 2) or (down == 1 and across == 1)
}

// Reads a map that has an "o" for each cell, and returns the cells in reading order.
pub fn cells_of(map: Str) -> List<Cell> {
  var cells = List<Cell>()
  for row, line in map.lines() {
    for column, mark in line.bytes {
      if mark == 'o' { cells.push(Cell { column, row }) }
    }
  }

  cells
}

// The position of the nearest cell that many rows down, or `from` if there's no such row. Odd and
// even rows lean opposite ways, so that a run of steps keeps to one column.
pub fn step_rows(cells: [Cell], from: Int, rows: Int) -> Int {
  here = cells[from]
  aim = here.column + (if here.row % 2 == 0 { 1 } else { -1 })
  row = List.filled_by(cells.size, i => i).filter(i => cells[i].row == here.row + rows)
  row.min_by(i => (cells[i].column - aim).abs()) else from
}
