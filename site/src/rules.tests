import ./samples { diamond }

// Pairs 0 with 1, and 2 with 3. Birds 1 and 2 are the ones to watch.
fn two_couples(birds: Str) -> Colony {
  var flock = diamond(birds)
  flock.join(0, 1)
  flock.join(2, 3)
  flock
}

test "two neighbors elope when each prefers the other's dance" {
  expect elopements(two_couples("C:???? B:WCBS W:BSCW S:????")) == [Pair(1, 2)]
}

test "a known favorite, or a known last place, is enough to show an elopement" {
  expect elopements(two_couples("C:???? B:W??? W:???S S:????")) == [Pair(1, 2)]
}

test "nobody elopes on one-sided or uncertain admiration" {
  expect elopements(two_couples("C:???? B:WCBS W:SBCW S:????")).is_empty()
  expect elopements(two_couples("C:???? B:WCBS W:??CW S:????")).is_empty()
}

test "a bird doesn't leave for the dance that its partner already does" {
  expect elopements(two_couples("W:???? B:WCBS W:BSCW S:????")).is_empty()
}

test "birds that are single, or aren't neighbors, don't elope" {
  expect elopements(diamond("C:???? B:WCBS W:BSCW S:????")).is_empty()
  expect elopements(two_couples("C:S??? B:???? W:???? S:C???")).is_empty()
}

const glance = Glance { admirer: 1, admired: 2 }

fn met_and_broken(flock: Colony) -> (Bool, Bool) { (glance.is_met(flock), glance.is_broken(flock)) }

test "a glance is met when the admirer is tempted and the admired is happier" {
  expect met_and_broken(two_couples("C:???? B:WCBS W:SBCW S:????")) == (true, false)
  expect met_and_broken(two_couples("C:???? B:WCBS W:??CW S:????")) == (false, false)
  expect met_and_broken(diamond("C:???? B:WCBS W:SBCW S:????")) == (false, false)
}

test "a glance is broken by either bird's ranking, or by a tie with a partner" {
  expect met_and_broken(two_couples("C:???? B:CWBS W:SBCW S:????")) == (false, true)
  expect met_and_broken(two_couples("C:???? B:WCBS W:BSCW S:????")) == (false, true)
  expect met_and_broken(two_couples("W:???? B:WCBS W:SBCW S:????")) == (false, true)
  expect met_and_broken(two_couples("C:???? B:WCBS W:SBCW B:????")) == (false, true)
}

test "a colony is settled only when it's paired, filled in, stable and true to its glances" {
  expect is_settled(two_couples("C:BCWS B:WCBS W:SBCW S:WCBS"), [glance])
  expect not is_settled(diamond("C:BCWS B:WCBS W:SBCW S:WCBS"), [])
  expect not is_settled(two_couples("C:BCW? B:WCBS W:SBCW S:WCBS"), [glance])
  expect not is_settled(two_couples("C:BCWS B:WCBS W:BSCW S:WCBS"), [])
  expect not is_settled(two_couples("C:BCWS B:CWBS W:SBCW S:WCBS"), [glance])
}
