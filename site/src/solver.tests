import ./colony { Pair }
import ./rules { Glance }
import ./samples { diamond, ranking_of }

test "one glance can settle the couples and the hidden places" {
  flock = diamond("C:BCWS B:??BS W:C??W S:WCBS")
  var position = Board {
    flock,
    glances: [Glance { admirer: 1, admired: 2 }],
    ruled_out: [Pair(0, 2)],
  }

  while not advance(edit position).is_empty() {}
  expect position.flock.couples() == [Pair(0, 1), Pair(2, 3)]
  expect position.flock.birds[1].ranking == ranking_of("WCBS")
  expect position.flock.birds[2].ranking == ranking_of("CSBW")
  expect position.is_settled()
}

test "the solver doesn't choose between two stable pairings" {
  expect not can_solve(Board { flock: diamond("C:CBWS C:CBWS C:CBWS C:CBWS") })
}

test "the solver doesn't guess a place that nothing decides" {
  expect can_solve(Board { flock: diamond("C:CBWS C:CBWS C:CBWS C:CBWS"), ruled_out: [Pair(0, 2)] })
  expect not can_solve(Board {
    flock: diamond("C:CB?? C:CBWS C:CBWS C:CBWS"),
    ruled_out: [Pair(0, 2)],
  })
}
