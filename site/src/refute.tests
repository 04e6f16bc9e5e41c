import ./rules { Glance }
import ./samples { colony_of, diamond }

test "a couple is refuted when a neighbor would elope with one of them" {
  position = Board { flock: diamond("C:???? B:W??? W:B??? S:????") }
  found = refute(position, Pair(0, 1), 0) else panic("it should be refuted")
  :elopement(affair) = found.outcome.trouble else panic("it should be an elopement")
  expect (affair.bird, affair.lover) == (1, 2) and affair.choices == [3]
  expect affair.flock.couples() == [Pair(0, 1), Pair(2, 3)]
}

test "a couple isn't refuted while the neighbor could still be content" {
  // Bird 2 would leave bird 3 for bird 1, but might stay with bird 4.
  flock = colony_of("o o o o\n     o o", "C:???? B:W??? W:CBSW S:???? C:???? C:????")
  expect refute(Board { flock }, Pair(0, 1), 3) is none
  expect refute(Board { flock, ruled_out: [Pair(2, 4)] }, Pair(0, 1), 0)?.outcome.trouble
    is some(:elopement(_))
}

test "a couple is refuted when it would break a glance" {
  flock = diamond("C:???? B:C??? W:???? S:????")
  position = Board { flock, glances: [Glance { admirer: 1, admired: 2 }] }
  expect refute(position, Pair(0, 1), 0)?.outcome.trouble is some(:broken_glance(1))
}

test "a stranded bird is found only by looking far enough ahead" {
  flock = colony_of("o o o o o o o o", "C:???? ".repeat(8))
  expect refute(Board { flock }, Pair(3, 4), 0) is none
  expect refute(Board { flock }, Pair(3, 4), 1) == Refutation {
    supposed: Pair(3, 4),
    outcome: Outcome { forced: [Forced { bird: 2, mate: 1 }], trouble: :stranded(0) },
  }
}
