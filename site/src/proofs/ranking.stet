part of ranking

// Fills the blanks from the top, with `other` as early as it can be and `liked` as late.
spec fn worst_case(known: Ranking, liked: Dance, other: Dance) -> Ranking {
  first = placed(known, other)
  second = if liked == :sky_call { first } else { placed(first, :sky_call) }
  third = if liked == :bow { second } else { placed(second, :bow) }
  fourth = if liked == :wing_fan { third } else { placed(third, :wing_fan) }
  fifth = if liked == :strut { fourth } else { placed(fourth, :strut) }
  placed(fifth, liked)
}

// Puts a dance in the first blank, unless it has a place.
spec fn placed(known: Ranking, dance: Dance) -> Ranking {
  (a, b, c, d) = (known.places[0], known.places[1], known.places[2], known.places[3])
  if a == dance or b == dance or c == dance or d == dance { return known }
  if a is none { return Ranking { places: [dance, b, c, d] } }
  if b is none { return Ranking { places: [a, dance, c, d] } }
  if c is none { return Ranking { places: [a, b, dance, d] } }
  Ranking { places: [a, b, c, dance] }
}
