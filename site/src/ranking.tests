test "a known favorite beats a hidden dance, but two hidden dances aren't compared" {
  known = Ranking([:bow, none, none, :strut])
  expect known.shows_preference(:bow, :sky_call)
  expect known.shows_preference(:sky_call, :strut)
  expect not known.shows_preference(:sky_call, :wing_fan)
  expect not known.shows_preference(:wing_fan, :sky_call)
  expect not known.shows_preference(:bow, :bow)
}

test "a dance that's given a second place leaves its first" {
  var ranking = Ranking([:bow, :strut, none, none])
  ranking.set(3, :bow)
  expect ranking.places == [none, :strut, none, :bow]
  expect ranking.missing() == [:sky_call, :wing_fan]
}

expect Ranking.blank().completions().size == 24

test "every ranking shows just the preferences that all its completions share" {
  for full in Ranking.blank().completions() {
    for hidden in 0..16 {
      known = Ranking(List.filled_by(4, at => if (hidden >> at) & 1 == 1 {
        none
      } else {
        full.places[at]
      }))

      expect full.agrees_with(known) and known.completions().has(full)
      for liked in Dance.all {
        for other in Dance.all {
          is_shared = known.completions().all(it => place_of(it, liked) < place_of(it, other))
          expect known.shows_preference(liked, other) == is_shared
        }
      }
    }
  }
}

fn place_of(full: Ranking, dance: Dance) -> Int {
  full.places.find(some(dance)) else panic("a complete ranking has every dance")
}
