import ./samples

test "only a gap with nests all round it is a pond" {
  ring = samples.colony_of(" o o\no   o\n o o", "C:???? ".repeat(6))
  expect ponds(ring) == [center(Cell { column: 2, row: 1 })]
  expect ponds(samples.colony_of(" o o\no   o\n o", "C:???? ".repeat(5))) == []
}
