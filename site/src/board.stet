// All that a player can see: the colony, its clues, and the couples that have been ruled out.
import ./colony { Colony, Pair, are_paired, fills_in, side_by_side }
import ./ranking { preference_lasts }
import ./rules { Glance, keeps_the_rules, would_swap }

pub data Board { flock: Colony, glances: List<Glance> = [], ruled_out: List<Pair> = [] }

// Whether the answer is a settled colony that agrees with everything on the board.
pub spec fn solves(answer: Colony, position: Board) -> Bool {
  fills_in(answer, position.flock)
    and keeps_the_rules(answer, position.glances)
    and every pair in position.ruled_out { not are_paired(answer, pair.low, pair.high) }
}

// A glance always passes between two birds that aren't a couple, so it rules them out too.
pub fn Board.is_open(self, pair: Pair) -> Bool {
  @flock.partners[pair.low] is none
    and @flock.partners[pair.high] is none
    and not @ruled_out.has(pair)
    and not @glances.any(glance => glance.pair() == pair)
}

// The birds that this one could still end up with. For one that's paired, that's its partner.
pub fn Board.options(self, bird: Int) -> List<Int> {
  claim every mate in result { side_by_side(@flock, bird, mate) }
  claim every answer: Colony {
    every mate: Int {
      if solves(answer, self) and are_paired(answer, bird, mate) { result.has(mate) }
    }
  }

  if @flock.partners[bird] is some(mate) { return [mate] }
  @flock.neighbors(bird).filter(other => @is_open(Pair(bird, other)))
}

// Whether the suitor's known ranking puts the bird ahead of every partner that it could get.
pub fn Board.is_sure_to_want(self, suitor: Int, bird: Int) -> Bool {
  birds = @flock.birds
  mates = @options(suitor)
  not mates.is_empty()
    and mates.all(
      mate => birds[suitor].ranking.shows_preference(birds[bird].dance, birds[mate].dance)
    )
}

// A suitor that's sure to want a bird does want it, in every answer.
pub proof fn wanting_lasts(position: Board, answer: Colony, suitor: Int, bird: Int) {
  require position.flock.has(suitor) and position.flock.has(bird)
  require solves(answer, position) and position.is_sure_to_want(suitor, bird)
  claim would_swap(answer, suitor, answer.birds[suitor].ranking, bird)

  if answer.partners[suitor] is some(mate) {
    birds = position.flock.birds
    prove are_paired(answer, suitor, mate)
    preference_lasts(
      birds[suitor].ranking,
      answer.birds[suitor].ranking,
      birds[bird].dance,
      birds[mate].dance,
    )
  }
}

pub fn Board.is_settled(self) -> Bool {
  claim result == keeps_the_rules(@flock, @glances)

  rules.is_settled(@flock, @glances)
}
