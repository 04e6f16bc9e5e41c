// The copy of a damaged save, in a browser that's short of room.
import json
import test_tabs { BrowserTab, css, open_tab }
import ./backup
import ./logbook { Logbook, Visit }
import ./playing { Who, click_between, hearts, settle_unaided, tally }
import ./storing {
  choose_file, crowded_file, load_file, open_save, save_key, says_unsaved, store_text, stored,
  unread, unread_key,
}

with test_tabs

// Chromium keeps this many characters for a site, counting the keys.
const quota = 5_242_880

fn room_used(tab: BrowserTab) -> Int {
  tab.stored_keys(:local).sum(key => key.size + (tab.stored(:local, key)?.size else 0))
}

// Fills the storage under another key, and returns what it put there. The page mustn't have saved
// yet, since Stet then adds a key of its own that a test can't see.
fn leave_room(tab: BrowserTab, room: Int) -> Text {
  filler = "x".repeat(quota - room_used(tab) - "filler".size - room)
  tab.store(:local, "filler", filler)
  filler
}

test "a file with every colony in it replaces a save that was cut short, even after more play" {
  set_time_limit(180s)
  (file, tab) = (crowded_file(), open_tab("/"))
  load_file(tab, file)
  whole = stored(tab) else ""
  (share, plays_on) = each((2, false), (3, true))
  store_text(tab, whole[..whole.size / share], is_heard: false)
  tab.reload()
  expect tab.count(css("#damage")) == 1 and unread(tab) is not none
  if plays_on { tab.click("Next colony") }
  load_file(tab, file)
  for _ in 0..2 {
    expect hearts(tab) == List.filled(4, "♥999 ★999") and tab.count(css("#damage")) == 0
    tab.reload()
  }
}

test "the copy stays for a file that wouldn't fit anyway, and gives way to moves" {
  set_time_limit(180s)
  played = open_tab("/", browser: "other")
  settle_unaided(played)
  played.click("Next colony")
  click_between(played, :ada, :ben)
  (before, some(after)) = (stored(played) else "").cut_last_text("couple") else panic("it's saved")
  damaged = before + "cuople" + after
  tab = open_save(damaged)
  expect tab.count(css("#damage")) == 1 and unread(tab) == damaged

  filler = leave_room(tab, 39)
  choose_file(tab, crowded_file())
  tab.click("Load")
  expect tab.has_text(css("#refusal"), "no room")
  expect stored(tab) == damaged and unread(tab) == damaged
  tab.click("Back to the birds")
  for (a, b) in [(Who.ada, Who.ben), (:cleo, :eli), (:dot, :finn), (:gus, :hana)] {
    click_between(tab, a, b)
    expect not says_unsaved(tab)
  }

  tab.reload()
  expect tally(tab)[0] == "4 of 4" and hearts(tab) == ["♥1 ★1"]
  expect tab.stored(:local, "filler") == filler
}

// The page keeps the first of these, and Stet's slot keeps the second when it saves over damage.
const copy_keys: List<Text> = [unread_key, "{save_key}.replaced"]

type Shortage = has_room | copies_fill_it | too_full_anyway | refuses_all
type Deed = move | help | other_colony | load

test "whatever is saved, copies give way if that lets it fit, and only as far as it takes" {
  set_time_limit(120s)
  (shortage, deed) = (each(Shortage.all), each(Deed.all))
  keys = each(copy_keys[..1], copy_keys[1..], copy_keys[..])
  text = if shortage == :too_full_anyway { "[" } else { "[squawk".repeat(300) }
  before = json.encode(Logbook {})
  tab = open_save(before)
  for key in keys { tab.store(:local, key, text) }
  filler = leave_room(tab, if shortage == :has_room { 1000 } else { 0 })
  tab.set_storage_full(shortage == :refuses_all)
  match deed {
    :move => click_between(tab, :ada, :dot)
    :help => tab.press("n")
    :other_colony => tab.click("Next colony")
    :load => {
      choose_file(tab, backup.write(Logbook { visits: [Visit { shore: :dunes, number: 1 }] }))
      tab.click("Load")
    }
  }

  fits = shortage is :has_room | :copies_fill_it
  expect (stored(tab) != before) == fits and tab.stored(:local, "filler") == filler
  expect (says_unsaved(tab) or tab.count(css("#refusal")) == 1) == not fits
  kept = keys.filter(key => tab.stored(:local, key) == text)
  expect kept == if shortage == :copies_fill_it { keys[..keys.size - 1] } else { keys }
}

test "the copy also gives way to the word that tells other tabs of a load" {
  set_time_limit(120s)
  book = Logbook { visits: [Visit { shore: :sandbar, number: 1 }] }
  (first, second) = (open_save(json.encode(book)), open_tab("/"))
  first.store(:local, copy_keys[0], "[squawk".repeat(300))
  _ = leave_room(first, 0)
  second.press("n")
  expect second.count(css("#nudge")) == 1
  load_file(first, backup.write(book))
  expect second.count(css("#nudge")) == 0
}
