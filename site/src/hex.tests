test "the middle of a flower touches six cells, and a petal touches three" {
  cells = cells_of(" o o\no o o\n o o")
  expect cells.map(cell => cells.count(other => cell.touches(other))) == [3, 3, 3, 6, 3, 3, 3]
  expect cells[3] == Cell { column: 2, row: 1 }
}
