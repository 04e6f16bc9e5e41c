// The game that's on the screen.
import extra/undo
import ./colony { Pair }
import ./game { Game, Link, Move }
import ./generate
import ./ranking { Place }

pub live puzzle = generate.puzzle(:sandbar, 1)
pub var marks: List<Move> = []
pub live current = Game(@puzzle.start, @marks)

pub var history = undo.History<List<Move>>.new()
pub var tool = Link.couple
pub var selected: Int? = none

pub fn select(bird: Int) { @selected = bird }

pub fn choose_tool(link: Link) { @tool = link }

pub fn play(moves: [Move]) { change_marks(Game(@puzzle.start, @marks + moves).marks()) }

pub fn start_over() { change_marks([]) }

fn change_marks(changed: [Move]) {
  if changed == @marks { return }
  @history.record(@marks)
  keep(changed)
}

pub fn step_back() {
  var earlier = copy @marks
  if @history.undo(edit earlier) { keep(earlier) }
}

pub fn step_forward() {
  var later = copy @marks
  if @history.redo(edit later) { keep(later) }
}

fn keep(changed: [Move]) { @marks = changed }

// Makes the mark, or takes it away if it's there already.
pub fn toggle(pair: Pair, link: Link) {
  is_there = game.link_between(@current.position, pair) == link
  play([:link(pair, if is_there { :open } else { link })])
}

pub fn cycle(bird: Int, place: Place) {
  @selected = bird
  play([:guess(bird, place, game.next_guess(@current.position.flock.birds[bird].ranking, place))])
}
