// All that a player can see: the colony, its clues, and the couples that have been ruled out.
import ./colony { Colony, Pair }
import ./rules { Glance }

pub data Board { flock: Colony, glances: List<Glance> = [], ruled_out: List<Pair> = [] }

// A glance always passes between two birds that aren't a couple, so it rules them out too.
pub fn Board.is_open(self, pair: Pair) -> Bool {
  @flock.partners[pair.low] is none
    and @flock.partners[pair.high] is none
    and not @ruled_out.has(pair)
    and not @glances.any(glance => glance.pair() == pair)
}

// The birds that this one could still end up with. For one that's paired, that's its partner.
pub fn Board.options(self, bird: Int) -> List<Int> {
  if @flock.partners[bird] is some(mate) { return [mate] }
  @flock.neighbors(bird).filter(other => @is_open(Pair(bird, other)))
}

// Whether the suitor's known ranking puts the bird ahead of every partner that it could get.
pub fn Board.is_sure_to_want(self, suitor: Int, bird: Int) -> Bool {
  birds = @flock.birds
  mates = @options(suitor)
  not mates.is_empty()
    and mates.all(
      mate => birds[suitor].ranking.shows_preference(birds[bird].dance, birds[mate].dance)
    )
}

pub fn Board.is_settled(self) -> Bool { rules.is_settled(@flock, @glances) }
