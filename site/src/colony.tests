import ./samples { diamond }

const strangers = "C:???? B:???? W:???? S:????"

test "only birds that stand side by side are neighbors" {
  flock = diamond(strangers)
  expect flock.neighbors(0) == [1, 2]
  expect flock.neighbor_pairs() == [Pair(0, 1), Pair(0, 2), Pair(1, 2), Pair(1, 3), Pair(2, 3)]
  expect not flock.are_neighbors(1, 1) and not flock.are_neighbors(3, 4)
}

test "a new couple leaves both former partners single" {
  var flock = diamond(strangers)
  flock.join(1, 0)
  flock.join(2, 3)
  expect flock.couples() == [Pair(0, 1), Pair(2, 3)]
  flock.join(1, 2)
  expect flock.partners == [none, 2, 1, none]
  flock.part(2)
  expect flock.couples().is_empty()
}
