// The four sizes of puzzle, from the easiest to the hardest. `secrets` is how many rankings are
// partly hidden. `rounds` is the least number of times that the solver has to go round the board
// ruling couples out, each time building on the last.
pub table Shore | label: Str | secrets: Int | rounds: Int | map: Str {
  sandbar       | "Sandbar"  | 3            | 1           | sandbar_map
  dunes         | "Dunes"    | 6            | 1           | dunes_map
  lagoon        | "Lagoon"   | 10           | 2           | lagoon_map
  headland      | "Headland" | 14           | 2           | headland_map
}

const sandbar_map = """
  o o o
  .o o
  o o o
  """

const dunes_map = """
  .o o o
  o o o o
  .o o o o
  ..o o o
  """

const lagoon_map = """
  ..o o o
  .o o o o
  o o . o o
  .o o o o
  ..o o o
  """

const headland_map = """
  .o o o o
  o o o o o
  .o o o o
  o o o o o
  .o o o o
  """
