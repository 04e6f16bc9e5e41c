// The game that's on the screen.
import json
import page
import storage
import extra/undo
import ./colony { Pair }
import ./copies
import ./game { Game, Link, Move }
import ./generate
import ./hints
import ./logbook { Logbook, Number, Visit }
import ./nudges { Nudge }
import ./ranking { Place }
import ./salvage
import ./shore { Shore }
import ./theater

const save_key = "albatross-reunion"

// Each load leaves a new id here, since the save alone may not show other tabs that there was one.
const load_key = "albatross-reunion.load"

live saved = storage.slot(
  save_key,
  Logbook {},
  from_text: salvage.read_logbook,
  on.outside_change: hear_other_tab(),
)

// The save as this tab last wrote it or took it in.
var last_text = Storage.get(:local, save_key)

// Another tab's save, with this one's hearts, stars and help too. It waits for this tab's next
// move, since a save in answer to another tab's could land on top of that tab's next.
var joined: Logbook? = none

// Whether this tab may show something that the save lacks.
live is_ahead = @saved.has_failed or @joined is not none

// A slot whose save has failed takes no other tab's value by itself.
live saves = storage.watch(save_key, on.outside_change: if @is_ahead { catch_up() })

pub live book = @joined else @saved.value
pub live level = @book.current().level
pub live number = @book.current().number
pub live marks = @book.current().marks
pub live star = @book.star(@level, @number)
pub live puzzle = generate.puzzle(@level, @number)
pub live current = Game(@puzzle.start, @marks)

pub var history = undo.History<List<Move>>.new()
pub var tool = Link.couple
pub var selected: Int? = none
pub var nudge: Nudge? = none
pub var shows_damage = false

// The colony and the marks that this tab last saved or heard of.
var last_seen = (@level, @number, @marks)

var last_load = Storage.get(:local, load_key)
live loads = storage.watch(load_key, on.outside_change: _ = hear_of_load())

task notice_damage {
  restart on @book.unread

  if @book.unread is some(text) {
    copies.set_aside(text)
    @shows_damage = true
  }
}

pub fn dismiss_damage() { @shows_damage = false }

// Every change to the logbook but a load goes through here. It replaces a damaged save with what
// could be read.
fn save<R: Owned>(change: pure fn(edit Logbook) -> R) -> R {
  _ = hear_of_load()
  noticed = copy @book.unread
  join_save()
  var changed = copy @book
  (outcome, unread) = (change(edit changed), changed.unread.take())
  write(changed)
  @last_seen = (@level, @number, @marks)
  if unread is some(text) {
    copies.set_aside(text)

    // A tab that was frozen only comes across the damage now.
    if unread != noticed { @shows_damage = true }
  }

  outcome
}

// The tab shows this logbook from now on, even if the browser can't keep it.
fn write(latest: Logbook) {
  _ = copies.with_room(() => {
    @saved.set(latest)
    not @saved.has_failed
  })

  @joined = none
  @last_text = Storage.get(:local, save_key)
}

// A tab that was frozen, or couldn't save, may have missed what another has saved.
pub fn catch_up() {
  if hear_of_load() { return }
  join_save()
  notice_moves()
}

// Takes in a save that this tab hasn't seen, as it would load a file.
fn join_save() {
  text = Storage.get(:local, save_key) else return
  if @last_text == text { return }
  stored = stored_book()
  @joined = Logbook { ..@book.loaded(stored), unread: stored.unread }
  @last_text = text
}

// The tab's logbook may be behind this, if the tab was frozen, or ahead of it, if a save has
// failed.
fn stored_book() -> Logbook {
  text = Storage.get(:local, save_key) else return Logbook {}
  salvage.read_logbook(text) else Logbook {}
}

// Returns false, and changes nothing, if the browser can't keep the result.
pub fn load(file: Logbook) -> Bool {
  stored = stored_book()
  loaded = @book.loaded(stored.loaded(file))

  // The slot would show a value that it had failed to save, so the browser is asked first.
  if not store(save_key, json.encode(loaded)) { return false }
  write(loaded)

  // If the save left no room even for this, other tabs still hear of any change to their board.
  _ = store(load_key, page.uuid())
  if stored.unread is some(text) { copies.set_aside(text) }
  start_from_load()
  true
}

fn store(key: Str, text: Str) -> Bool { copies.with_room(() => Storage.set(:local, key, text)) }

// Catches up if another tab has loaded a file since this one last heard, and says whether it has.
fn hear_of_load() -> Bool {
  latest = Storage.get(:local, load_key) else return false
  if @last_load == latest { return false }

  // A load replaces a tab's unsaved marks even if it leaves the save as it was.
  if @saved.has_failed { write(@book.loaded(stored_book())) } else { join_save() }
  start_from_load()
  true
}

fn start_from_load() {
  @last_load = Storage.get(:local, load_key)
  @last_seen = (@level, @number, @marks)
  forget_steps()
  dismiss_damage()
}

pub fn open(shore_to_open: Shore, colony_number: Number) {
  if shore_to_open == @level and colony_number == @number { return }
  save(it => it.open(shore_to_open, colony_number))
  forget_steps()
}

pub fn move_on(colonies: Int) {
  if Number.of(@number + colonies) is some(next) { open(@level, next) }
}

fn hear_other_tab() {
  if @is_ahead { join_save() } else { @last_text = Storage.get(:local, save_key) }
  notice_moves()
}

// Another tab that has only asked for help has made no move.
fn notice_moves() {
  if @last_seen != (@level, @number, @marks) { forget_steps() }
  @last_seen = (@level, @number, @marks)
}

// Undo mustn't bring one colony's marks to another, or erase what another tab has done.
fn forget_steps() {
  @history.clear()
  @selected = none
  close_nudge_or_hint()
}

// Tab passes a bird on its way to a hint's buttons, so this leaves the hint open.
pub fn follow_focus(bird: Int) { @selected = bird }

pub fn select(bird: Int) {
  @selected = bird
  theater.close()
}

// A large save is slow to write, so only the help that costs a star is noted. A tab that was frozen
// catches up as it writes, and its help is then about the latest marks.
fn note_help() {
  if @star != :to_be_had { return }
  (shore_shown, number_shown, seen) = (@level, @number, copy @marks)
  save(it => it.note_help(shore_shown, number_shown))
  if @marks != seen { forget_steps() }
}

pub fn ask_for_hint() {
  note_help()
  found = hints.hint(@puzzle, @current) else return
  @nudge = none
  theater.show(found)
}

// If the screen has no room for both the island and the nudge, the nudge is what was asked for.
pub fn ask_for_nudge() {
  note_help()
  @nudge = nudges.nudge(@puzzle, @current, @nudge is none) else return
  theater.close()
  Window.scroll_into_view("island")
  Window.scroll_into_view("nudge")
}

pub fn close_nudge_or_hint() {
  @nudge = none
  theater.close()
}

pub fn choose_tool(link: Link) { @tool = link }

pub fn play(moves: [Move]) {
  var next = copy @current
  for move in moves { next.play(move) }
  change_marks(next.marks())
}

pub fn start_over() { change_marks([]) }

fn change_marks(changed: [Move]) {
  if changed == @marks { return }
  @history.record(@marks)
  keep(changed)
}

pub fn step_back() {
  var earlier = copy @marks
  if @history.undo(edit earlier) { keep(earlier) }
}

pub fn step_forward() {
  var later = copy @marks
  if @history.redo(edit later) { keep(later) }
}

fn keep(changed: [Move]) {
  if hear_of_load() { return }
  is_settled = Game(@puzzle.start, changed).position.is_settled()
  visit = Visit { level: @level, number: @number, marks: changed, is_won: is_settled }
  seen = copy @marks
  dismiss_damage()

  // A tab that was frozen may have missed another's moves. It then shows those, and drops its own.
  if not save(it => it.write(seen, visit)) { forget_steps() }
  close_nudge_or_hint()

  // A card would push the news of a win off a small screen.
  if is_settled { @selected = none }
}

// Makes the mark, or takes it away if it's there already.
pub fn toggle(pair: Pair, link: Link) {
  is_there = game.link_between(@current.position, pair) == link
  play([:link(pair, if is_there { :open } else { link })])
}

pub fn cycle(bird: Int, place: Place) {
  select(bird)
  play([:guess(bird, place, game.next_guess(@current.position.flock.birds[bird].ranking, place))])
}
