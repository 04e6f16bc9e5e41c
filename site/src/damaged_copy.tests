// The copy of a damaged save, in a browser that's short of room.
import test_tabs { BrowserTab, css, open_tab }
import ./full_browser { says_unsaved }
import ./playing { Who, click_between, hearts, open_save, settle_unaided, tally }
import ./progress { choose, crowded_file, load, stored }

with test_tabs

// Chromium keeps this many characters for a site, counting the keys.
const quota = 5_242_880

fn unread(tab: BrowserTab) -> Text? { tab.stored(:local, "albatross-reunion.unread") }

fn room_used(tab: BrowserTab) -> Int {
  tab.stored_keys(:local).sum(key => key.size + (tab.stored(:local, key)?.size else 0))
}

// Fills the storage under another key, and returns what it put there. The page mustn't have saved
// yet, since Stet then adds a key of its own that a test can't see.
fn leave_room(tab: BrowserTab, room: Int) -> Text {
  filler = "x".repeat(quota - room_used(tab) - "filler".size - room)
  tab.store(:local, "filler", filler)
  filler
}

test "a file with every colony in it replaces a save that was cut short, even after more play" {
  set_time_limit(180s)
  (file, tab) = (crowded_file(), open_tab("/"))
  load(tab, file)
  whole = stored(tab) else ""
  (share, plays_on) = each((2, false), (3, true))
  tab.store(:local, "albatross-reunion", whole[..whole.size / share], is_heard: false)
  tab.reload()
  expect tab.count(css("#damage")) == 1 and unread(tab) is not none
  if plays_on { tab.click("Next colony") }
  load(tab, file)
  for _ in 0..2 {
    expect hearts(tab) == List.filled(4, "♥999 ★999") and tab.count(css("#damage")) == 0
    tab.reload()
  }
}

test "the copy stays for a file that wouldn't fit anyway, and gives way to moves" {
  set_time_limit(180s)
  played = open_tab("/", browser: "other")
  settle_unaided(played)
  played.click("Next colony")
  click_between(played, :ada, :ben)
  (before, some(after)) = (stored(played) else "").cut_last_text("couple") else panic("it's saved")
  damaged = before + "cuople" + after
  tab = open_save(damaged)
  expect tab.count(css("#damage")) == 1 and unread(tab) == damaged

  filler = leave_room(tab, 39)
  choose(tab, crowded_file())
  tab.click("Load")
  expect tab.has_text(css("#refusal"), "no room")
  expect stored(tab) == damaged and unread(tab) == damaged
  tab.click("Back to the birds")
  for (a, b) in [(Who.ada, Who.ben), (:cleo, :eli), (:dot, :finn), (:gus, :hana)] {
    click_between(tab, a, b)
    expect not says_unsaved(tab)
  }

  tab.reload()
  expect tally(tab)[0] == "4 of 4" and hearts(tab) == ["♥1 ★1"]
  expect tab.stored(:local, "filler") == filler
}
