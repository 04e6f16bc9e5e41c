// A puzzle that's being played, and the moves that change it.
import ./board { Board }
import ./colony { Colony, Pair }
import ./dance { Dance }
import ./ranking { Place, Ranking }

// What the player has marked between two neighbors.
pub type Link = open | couple | ruled_out

pub type Move = link(pair: Pair, link: Link) | guess(bird: Int, place: Place, dance: Dance?)

pub type Game { pub readonly given: Colony, pub readonly position: Board }
  claim @position.flock.birds.size == @given.birds.size
  // No move changes a bird's nest, its dance, or a place in its ranking that the puzzle gave.
  claim every id in 0..@given.birds.size {
    @position.flock.birds[id].cell == @given.birds[id].cell
      and @position.flock.birds[id].dance == @given.birds[id].dance
      and @position.flock.birds[id].ranking.agrees_with(@given.birds[id].ranking)
  }

pub fn Game.new(start: Board, moves: [Move] = []) -> Game {
  var game = Game { given: start.flock, position: start }
  for move in moves { game.play(move) }
  game
}

// Moves are read back from storage, where anyone can edit them, so one that isn't legal is ignored.
pub fn Game.play(edit self, move: Move) {
  claim @given == old @given and @position.glances == old @position.glances

  match move {
    :link(pair, link) => @set_link(Pair(pair.low, pair.high), link)
    :guess(bird, place, dance) => @guess(bird, place, dance)
  }
}

fn Game.set_link(edit self, pair: Pair, link: Link) {
  if not @position.flock.are_neighbors(pair.low, pair.high) { return }

  @position.ruled_out.retain(other => other != pair)
  if @position.flock.is_couple(pair) { @position.flock.part(pair.low) }
  match link {
    :open => {}
    :couple => @position.flock.join(pair.low, pair.high)
    :ruled_out => @position.ruled_out.push(pair)
  }
}

fn Game.guess(edit self, bird: Int, place: Place, dance: Dance?) {
  if not @given.has(bird) { return }

  var guessed = copy @position.flock.birds[bird].ranking
  guessed.set(place, dance)
  if guessed.agrees_with(@given.birds[bird].ranking) { @position.flock.set_ranking(bird, guessed) }
}

pub fn Game.is_given(self, bird: Int, place: Place) -> Bool {
  @given.birds[bird].ranking.places[place] is not none
}

pub fn link_between(position: Board, pair: Pair) -> Link {
  if position.flock.is_couple(pair) { return :couple }
  if position.ruled_out.has(pair) { :ruled_out } else { :open }
}

// What a click on a place puts there: each dance that has no other place in turn, and then none.
pub fn next_guess(known: Ranking, place: Place) -> Dance? {
  current = known.places[place].map(dance => Int(dance)) else -1
  known.missing().first_where(dance => Int(dance) > current)
}

// Everything that the player has marked, as the moves that would mark it on a fresh board.
pub fn Game.marks(self) -> List<Move> {
  var marks = @position.flock.couples().map(pair => Move.link(pair, :couple))
  for pair in @position.ruled_out { marks.push(:link(pair, :ruled_out)) }
  for id, bird in @position.flock.birds {
    for place, dance in bird.ranking.places {
      if dance is not none and not @is_given(id, place) { marks.push(:guess(id, place, dance)) }
    }
  }

  marks
}

pub fn empty_places(flock: Colony) -> Int {
  flock.birds.sum(bird => bird.ranking.places.count(dance => dance is none))
}
