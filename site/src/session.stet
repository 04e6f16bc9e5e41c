// The game that's on the screen: moves, Undo, the chosen bird and help.
import extra/undo
import ./autosave { autosave }
import ./colony { Pair }
import ./game { Game, Link, Move }
import ./generate
import ./hints
import ./logbook { Number, Visit }
import ./nudges { Nudge }
import ./ranking { Place }
import ./shore { Shore }
import ./theater

pub live save = autosave(on.board_replaced: forget_steps())

pub live book = @save.book
pub live shore = @book.current().shore
pub live number = @book.current().number
pub live marks = @book.current().marks
pub live star = @book.star(@shore, @number)
pub live puzzle = generate.puzzle(@shore, @number)
pub live current = Game(@puzzle.start, @marks)

pub var history = undo.History<List<Move>>.new()
pub var tool = Link.couple
pub var selected: Int? = none
pub var nudge: Nudge? = none

pub fn open(shore: Shore, number: Number) {
  if shore == @shore and number == @number { return }
  @save.open(shore, number)
}

pub fn move_on(colonies: Int) {
  if Number.of(@number + colonies) is some(next) { open(@shore, next) }
}

// Undo mustn't bring one colony's marks to another, or erase what another tab has done.
fn forget_steps() {
  @history.clear()
  @selected = none
  close_nudge_or_hint()
}

// Tab passes a bird on its way to a hint's buttons, so this leaves the hint open.
pub fn follow_focus(bird: Int) { @selected = bird }

pub fn select(bird: Int) {
  @selected = bird
  theater.close()
}

// A large save is slow to write, so only the help that costs a star is noted.
fn note_help() {
  if @star == :to_be_had { @save.note_help(@shore, @number) }
}

pub fn ask_for_hint() {
  note_help()
  found = hints.hint(@puzzle, @current) else return
  @nudge = none
  theater.show(found)
}

// If the screen has no room for both the island and the nudge, the nudge is what was asked for.
pub fn ask_for_nudge() {
  note_help()
  @nudge = nudges.nudge(@puzzle, @current, @nudge is none) else return
  theater.close()
  Window.scroll_into_view("island")
  Window.scroll_into_view("nudge")
}

pub fn close_nudge_or_hint() {
  @nudge = none
  theater.close()
}

pub fn choose_tool(link: Link) { @tool = link }

pub fn play(moves: [Move]) {
  var next = copy @current
  for move in moves { next.play(move) }
  take_step(next.marks())
}

pub fn start_over() { take_step([]) }

fn take_step(changed: [Move]) {
  if changed == @marks { return }
  @history.record(@marks)
  set_marks(changed)
}

pub fn step_back() {
  var earlier = copy @marks
  if @history.undo(edit earlier) { set_marks(earlier) }
}

pub fn step_forward() {
  var later = copy @marks
  if @history.redo(edit later) { set_marks(later) }
}

fn set_marks(changed: [Move]) {
  is_settled = Game(@puzzle.start, changed).position.is_settled()
  @save.record_move(Visit { shore: @shore, number: @number, marks: changed, is_won: is_settled })
  close_nudge_or_hint()

  // A card would push the news of a win off a small screen.
  if is_settled { @selected = none }
}

// Makes the mark, or takes it away if it's there already.
pub fn toggle(pair: Pair, link: Link) {
  is_there = game.link_between(@current.position, pair) == link
  play([:link(pair, if is_there { :open } else { link })])
}

pub fn cycle(bird: Int, place: Place) {
  select(bird)
  play([:guess(bird, place, game.next_guess(@current.position.flock.birds[bird].ranking, place))])
}
