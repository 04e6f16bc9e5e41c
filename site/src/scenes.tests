import ./samples

test "a single lover's line names every partner that it could still get" {
  position = Board {
    flock: samples.colony_of(" o\no o\n o o", "C:WCBS B:CBWS W:C??? S:???? B:????"),
  }

  found = refute.refute(position, Pair(0, 1), 0) else panic("Ada and Cleo would elope")
  expect refutation(position, found)[2].line
    == "Cleo is left with Dot’s Strut or Eli’s Bow, but would rather have Ada’s Sky Call."
}
