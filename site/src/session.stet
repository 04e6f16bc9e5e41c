// The game that's on the screen.
import ./colony { Pair }
import ./game { Game, Link, Move }
import ./generate
import ./ranking { Place }

pub live puzzle = generate.puzzle(:sandbar, 1)
pub var current = Game(@puzzle.start)
pub var selected: Int? = none

pub fn select(bird: Int) { @selected = bird }

pub fn play(move: Move) { @current.play(move) }

// Makes the mark, or takes it away if it's there already.
pub fn toggle(pair: Pair, link: Link) {
  is_there = game.link_between(@current.position, pair) == link
  play(:link(pair, if is_there { :open } else { link }))
}

pub fn cycle(bird: Int, place: Place) {
  @selected = bird
  play(:guess(bird, place, game.next_guess(@current.position.flock.birds[bird].ranking, place)))
}
