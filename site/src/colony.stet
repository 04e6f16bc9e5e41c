// The birds on their grid, and who is paired with whom. A bird's id is its position in `birds`.
import ./dance { Dance }
import ./hex { Cell, is_adjacent }
import ./ranking { Ranking }

pub data Bird { cell: Cell, dance: Dance, ranking: Ranking }

// Two birds, in no particular order.
pub data Pair { low: Int, high: Int }

pub fn Pair.new(a: Int, b: Int) -> Pair {
  claim (result.low, result.high) == (if a <= b { (a, b) } else { (b, a) })

  Pair { low: min(a, b), high: max(a, b) }
}

pub fn Pair.has(self, bird: Int) -> Bool { bird == @low or bird == @high }

pub type Colony { pub readonly birds: List<Bird>, pub readonly partners: List<Int?> }
  claim @partners.size == @birds.size
  // A bird's partner stands next to it, and has that bird as its own partner.
  claim every bird in 0..@birds.size {
    if @partners[bird] is some(mate) {
      0 <= mate < @birds.size
        and mate != bird
        and @partners[mate] == bird
        and is_adjacent(@birds[bird].cell, @birds[mate].cell)
    }
  }

pub fn Colony.new(take birds: List<Bird>) -> Colony {
  partners: List<Int?> = List.filled(birds.size, none)
  Colony { birds, partners }
}

pub fn Colony.ids(self) -> List<Int> { List.filled_by(@birds.size, id => id) }

pub fn Colony.has(self, bird: Int) -> Bool {
  claim result == (@birds.get(bird) is not none)

  0 <= bird < @birds.size
}

// Whether both are birds of the colony, on adjacent hexagons.
pub spec fn side_by_side(flock: Colony, a: Int, b: Int) -> Bool {
  0 <= a < flock.birds.size
    and 0 <= b < flock.birds.size
    and is_adjacent(flock.birds[a].cell, flock.birds[b].cell)
}

// Whether the pair is two neighbors, in the order that `Pair.new` gives.
pub spec fn is_border(flock: Colony, pair: Pair) -> Bool {
  pair.low < pair.high and side_by_side(flock, pair.low, pair.high)
}

pub fn Colony.are_neighbors(self, a: Int, b: Int) -> Bool {
  claim result == side_by_side(self, a, b)

  @has(a) and @has(b) and @birds[a].cell.touches(@birds[b].cell)
}

pub fn Colony.neighbors(self, bird: Int) -> List<Int> {
  claim every other in result { side_by_side(self, bird, other) }
  claim every other in 0..@birds.size {
    if side_by_side(self, bird, other) { result.has(other) }
  }

  @ids().filter(other => @are_neighbors(bird, other))
}

// Every two birds that stand side by side.
pub fn Colony.neighbor_pairs(self) -> List<Pair> {
  claim every pair: Pair { result.has(pair) == is_border(self, pair) }

  var pairs = List<Pair>()
  for low in 0..@birds.size {
    for high in low + 1..@birds.size {
      invariant every pair: Pair {
        is_done = pair.low < low or (pair.low == low and pair.high < high)
        pairs.has(pair) == (is_border(self, pair) and is_done)
      }

      if @are_neighbors(low, high) { pairs.push(Pair { low, high }) }
    }
  }

  pairs
}

pub spec fn are_paired(flock: Colony, a: Int, b: Int) -> Bool {
  0 <= a < flock.birds.size and flock.partners[a] == b
}

pub fn Colony.is_couple(self, pair: Pair) -> Bool { @partners[pair.low] == pair.high }

pub fn Colony.couples(self) -> List<Pair> {
  claim every pair: Pair {
    result.has(pair) == (is_border(self, pair) and @partners[pair.low] == pair.high)
  }

  @neighbor_pairs().filter(pair => @is_couple(pair))
}

// Leaves a bird single, along with its partner.
pub fn Colony.part(edit self, bird: Int) {
  require @has(bird)
  claim @birds == old @birds
  claim every other in 0..@birds.size {
    @partners[other]
      == (if other == bird or old @partners[other] == bird { none } else { old @partners[other] })
  }

  mate = @partners[bird] else return
  @partners[bird] = none
  @partners[mate] = none
}

// Makes two neighbors a couple, and leaves their former partners single. Nobody else is affected.
pub fn Colony.join(edit self, a: Int, b: Int) {
  require @are_neighbors(a, b)
  claim @birds == old @birds
  claim @partners[a] == b and @partners[b] == a
  claim every other in 0..@birds.size {
    was_left = old @partners[other] == a or old @partners[other] == b
    other == a
      or other == b
      or @partners[other] == (if was_left { none } else { old @partners[other] })
  }

  @part(a)
  @part(b)
  @partners[a] = b
  @partners[b] = a
}

// Whether `filled` has the same birds and keeps their couples, with every blank filled in. Single
// birds may have paired up too.
pub spec fn fills_in(filled: Colony, flock: Colony) -> Bool {
  filled.birds.size == flock.birds.size and every id in 0..flock.birds.size {
    filled.birds[id].cell == flock.birds[id].cell
      and filled.birds[id].dance == flock.birds[id].dance
      and filled.birds[id].ranking.is_complete()
      and filled.birds[id].ranking.agrees_with(flock.birds[id].ranking)
      and (flock.partners[id] is none or filled.partners[id] == flock.partners[id])
  }
}

pub proof fn nothing_to_fill_in(filled: Colony, flock: Colony) {
  require fills_in(filled, flock)
  require every id in 0..flock.birds.size {
    flock.partners[id] is not none and flock.birds[id].ranking.is_complete()
  }

  claim filled == flock
}

pub fn Colony.set_ranking(edit self, bird: Int, ranking: Ranking) { @birds[bird].ranking = ranking }
