// The birds on their grid, and who is paired with whom. A bird's id is its position in `birds`.
import ./dance { Dance }
import ./hex { Cell }
import ./ranking { Ranking }

pub data Bird { cell: Cell, dance: Dance, ranking: Ranking }

// Two birds, in no particular order.
pub data Pair { low: Int, high: Int }

pub fn Pair.new(a: Int, b: Int) -> Pair { Pair { low: min(a, b), high: max(a, b) } }

pub fn Pair.has(self, bird: Int) -> Bool { bird == @low or bird == @high }

pub type Colony { pub readonly birds: List<Bird>, pub readonly partners: List<Int?> }
  claim @partners.size == @birds.size
  // A bird's partner stands next to it, and has that bird as its own partner.
  claim every bird in 0..@birds.size {
    if @partners[bird] is some(mate) {
      0 <= mate < @birds.size
        and mate != bird
        and @partners[mate] == bird
        and @birds[bird].cell.touches(@birds[mate].cell)
    }
  }

pub fn Colony.new(take birds: List<Bird>) -> Colony {
  partners: List<Int?> = List.filled(birds.size, none)
  Colony { birds, partners }
}

pub fn Colony.ids(self) -> List<Int> { List.filled_by(@birds.size, id => id) }

pub fn Colony.has(self, bird: Int) -> Bool { 0 <= bird < @birds.size }

pub fn Colony.are_neighbors(self, a: Int, b: Int) -> Bool {
  @has(a) and @has(b) and @birds[a].cell.touches(@birds[b].cell)
}

pub fn Colony.neighbors(self, bird: Int) -> List<Int> {
  @ids().filter(other => @are_neighbors(bird, other))
}

// Every two birds that stand side by side.
pub fn Colony.neighbor_pairs(self) -> List<Pair> {
  @ids().flat_map(
    bird => @neighbors(bird).filter(other => other > bird).map(other => Pair(bird, other))
  )
}

pub fn Colony.is_couple(self, pair: Pair) -> Bool { @partners[pair.low] == pair.high }

pub fn Colony.couples(self) -> List<Pair> { @neighbor_pairs().filter(pair => @is_couple(pair)) }

// Leaves a bird single, along with its partner.
pub fn Colony.part(edit self, bird: Int) {
  require @has(bird)
  claim @birds == old @birds
  claim every other in 0..@birds.size {
    @partners[other]
      == (if other == bird or old @partners[other] == bird { none } else { old @partners[other] })
  }

  mate = @partners[bird] else return
  @partners[bird] = none
  @partners[mate] = none
}

// Makes two neighbors a couple, and leaves their former partners single. Nobody else is affected.
pub fn Colony.join(edit self, a: Int, b: Int) {
  require @are_neighbors(a, b)
  claim @birds == old @birds
  claim @partners[a] == b and @partners[b] == a
  claim every other in 0..@birds.size {
    was_left = old @partners[other] == a or old @partners[other] == b
    other == a
      or other == b
      or @partners[other] == (if was_left { none } else { old @partners[other] })
  }

  @part(a)
  @part(b)
  @partners[a] = b
  @partners[b] = a
}

pub fn Colony.set_ranking(edit self, bird: Int, ranking: Ranking) { @birds[bird].ranking = ranking }
