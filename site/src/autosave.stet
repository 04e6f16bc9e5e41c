// Keeps the logbook in the browser's storage, and in step with other tabs.
//
// A tab is in one of three states.
// - In step. It shows the save, and when another tab changes that, it just `follow`s.
// - Behind, since it was frozen and heard nothing. It finds that out when it next uses the save,
//   since the storage no longer has its `last_text` or its `last_load`.
// - Ahead, since it couldn't save. Another tab's save may lack its hearts, stars and help.
//
// A tab that's behind or ahead, or that hears of a load, catches up in one way: `take_in_missed`.
import json
import page
import storage
import ./copies
import ./logbook { Logbook, Number, Visit }
import ./salvage
import ./shore { Shore }

const save_key = "albatross-reunion"

// Each load leaves a new id here, since the save alone may not show other tabs that there was one.
const load_key = "albatross-reunion.load"

// `on.board_replaced` runs after a load in any tab, and whenever the open colony or its marks
// change by anything but this tab's own move.
pub helper autosave(on.board_replaced) {
  live slot = storage.slot(
    save_key,
    Logbook {},
    from_text: salvage.read_logbook,
    on.outside_change: if not @is_ahead { follow() },
  )

  // Another tab's save, with this one's hearts, stars and help too. It waits for this tab's next
  // change, since a save in answer to another tab's could land on top of that tab's next.
  var joined: Logbook? = none

  // What the tab shows.
  pub live book = @joined else @slot.value

  // Whether that may have something that the save lacks.
  live is_ahead: Bool = @slot.has_failed or @joined is not none

  // What was under the two keys when this tab last wrote them or took them in.
  var last_text = Storage.get(:local, save_key)
  var last_load = Storage.get(:local, load_key)

  // The open colony and its marks, now and as of this tab's last move or `on.board_replaced`. The
  // star isn't part of this, since a tab that has only asked for help has made no move.
  live board = (@book.current().shore, @book.current().number, @book.current().marks)
  var last_board = @board

  pub var shows_damage = false

  // A slot whose save has failed hears no other tab, so a tab that's ahead listens here instead.
  live saves = storage.watch(save_key, on.outside_change: if @is_ahead { catch_up() })
  live loads = storage.watch(load_key, on.outside_change: if has_missed_a_load() { catch_up() })

  task notice_damage {
    restart on @book.unread

    if @book.unread is some(text) {
      copies.set_aside(text)
      @shows_damage = true
    }
  }

  pub fn dismiss_damage() { @shows_damage = false }

  // The slot has taken another tab's save as it is.
  fn follow() {
    @last_text = Storage.get(:local, save_key)
    report_new_board()
  }

  // Brings the tab up to date, whether it's behind or ahead.
  pub fn catch_up() {
    take_in_missed()
    report_new_board()
  }

  pub fn open(shore: Shore, number: Number) {
    change_and_save(it => it.open(shore, number))
    report_new_board()
  }

  // A tab that was behind stays in this colony, and its help is then about the latest marks.
  pub fn note_help(shore: Shore, number: Number) {
    change_and_save(it => it.note_help(shore, number))
    report_new_board()
  }

  // A tab that has missed a load, or another's moves in this colony, shows those and drops its own.
  pub fn record_move(visit: Visit) {
    if has_missed_a_load() { return catch_up() }
    seen = copy @book.current().marks
    dismiss_damage()
    if change_and_save(it => it.write(seen, visit)) { @last_board = @board }
    report_new_board()
  }

  // Returns false, and changes nothing, if the browser can't keep the result.
  pub fn load(file: Logbook) -> Bool {
    stored = stored_book()
    loaded = @book.joined_with(stored.joined_with(file))

    // The slot would show a value that it had failed to save, so the browser is asked first.
    if not try_to_store(save_key, json.encode(loaded)) { return false }
    show_and_save(loaded)

    // If the save left no room even for this, other tabs still hear of any change to their board.
    _ = try_to_store(load_key, page.uuid())
    if stored.unread is some(text) { copies.set_aside(text) }
    report_load()
    true
  }

  // Makes a player's change to the latest logbook. That replaces a damaged save with what could be
  // read.
  fn change_and_save<R: Owned>(change: pure fn(edit Logbook) -> R) -> R {
    (noticed, is_after_load) = (copy @book.unread, has_missed_a_load())
    take_in_missed()
    var changed = copy @book
    (outcome, unread) = (change(edit changed), changed.unread.take())
    show_and_save(changed)
    if unread is some(text) {
      copies.set_aside(text)

      // A tab that was behind only comes across the damage now. A load leaves the message closed.
      if unread != noticed and not is_after_load { @shows_damage = true }
    }

    outcome
  }

  // The tab shows this logbook from now on, even if the browser can't keep it.
  fn show_and_save(latest: Logbook) {
    _ = copies.with_room(() => {
      @slot.set(latest)
      not @slot.has_failed
    })

    @joined = none
    @last_text = Storage.get(:local, save_key)
  }

  fn has_missed_a_load() -> Bool {
    Storage.get(:local, load_key) is some(latest) and @last_load != latest
  }

  // Takes the marks and the open colony from a save that this tab hasn't seen, and keeps the
  // hearts, stars and help of both.
  fn take_in_missed() {
    is_load = has_missed_a_load()
    if is_load and @slot.has_failed {
      // A load replaces a tab's unsaved marks even if it leaves the save as it was.
      show_and_save(@book.joined_with(stored_book()))
    } else if Storage.get(:local, save_key) is some(text) and @last_text != text {
      stored = stored_book()
      @joined = Logbook { ..@book.joined_with(stored), unread: stored.unread }
      @last_text = text
    }

    if is_load { report_load() }
  }

  fn report_new_board() {
    if @last_board != @board { on.board_replaced() }
    @last_board = @board
  }

  // A load counts as a new board even if it looks the same.
  fn report_load() {
    @last_load = Storage.get(:local, load_key)
    @last_board = @board
    dismiss_damage()
    on.board_replaced()
  }
}

fn stored_book() -> Logbook {
  text = Storage.get(:local, save_key) else return Logbook {}
  salvage.read_logbook(text) else Logbook {}
}

fn try_to_store(key: Str, text: Str) -> Bool {
  copies.with_room(() => Storage.set(:local, key, text))
}
