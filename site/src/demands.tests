import ./rules { Glance }
import ./samples { diamond, ranking_of }

// Bird 1 is paired with bird 0, whose dance is the Sky Call.
fn position_of(birds: Str, take glances: List<Glance>) -> Board {
  var flock = diamond(birds)
  flock.join(0, 1)
  Board { flock, glances }
}

test "a glance given and a glance received put three hidden dances in order" {
  glances: List<Glance> = [Glance { admirer: 1, admired: 2 }, Glance { admirer: 3, admired: 1 }]
  needs = from_glances(position_of("C:???? B:???B W:???? S:????", glances), 1)
  expect deduce(ranking_of("???B"), needs) == ranking_of("WCSB")
  expect deduce(ranking_of("???B"), needs[..1]) == ranking_of("???B")
  expect deduce(ranking_of("C???"), needs) is none
  expect essential(ranking_of("W??B"), needs).map(it => it.neighbor) == [3]
}

test "a bird must prefer its partner to a neighbor who is sure to want it" {
  needs = from_suitors(position_of("C:???? B:S??B W:B??? S:????", []), 1)
  expect needs == [Demand { cause: :wanted_by, neighbor: 2, liked: :sky_call, other: :wing_fan }]
  expect deduce(ranking_of("S??B"), needs) == ranking_of("SCWB")
}

test "a suitor that dances as the partner does reveals nothing" {
  expect from_suitors(position_of("C:???? B:S??B C:B??? S:????", []), 1).is_empty()
}

expect deduce(ranking_of("SC?B"), []) == ranking_of("SCWB")
