import ./hex
import ./samples
import ./shore { Shore }

test "only a gap with nests all round it is a pond" {
  ring = samples.colony_of(" o o\no   o\n o o", "C:???? ".repeat(6))
  expect ponds(ring) == [center(Cell { column: 2, row: 1 })]
  expect ponds(samples.colony_of(" o o\no   o\n o", "C:???? ".repeat(5))) == []
}

test "on every shore, two nests are drawn side by side just when their birds are neighbors" {
  cells = hex.cells_of(each(Shore.all).map)
  for later, cell in cells {
    for other in cells[..later] {
      distance = center(cell).distance_to(center(other)).round()
      expect if cell.touches(other) { distance == 160.0 } else { distance >= 277.0 }
    }
  }
}
