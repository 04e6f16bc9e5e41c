import json
import test_tabs { BrowserTab, css, open_tab, role }
import ./colony { Pair }
import ./logbook { Logbook, Visit }
import ./playing { click_between, hearts, link_shown, settle_unaided, star, tally }
import ./screens { is_within, open_device, screen_box, screens }
import ./storing {
  choose_file, crowded_file, download_file, load_file, offer, open_save, store_text, stored, unread,
}

with test_tabs

fn has_no_steps(tab: BrowserTab) -> Bool { tab.is_disabled("Undo") and tab.is_disabled("Redo") }

fn has_just_ada_and_dot(tab: BrowserTab) -> Bool {
  link_shown(tab, :ada, :dot) == "couple"
    and tally(tab) == ["1 of 4", "0 of 6"]
    and tab.count(css(".cross")) == 0
}

test "one file holds all four shores, and saving it changes nothing" {
  set_time_limit(120s)
  tab = open_tab("/")
  for label in ["Headland", "Lagoon", "Dunes", "Sandbar"] {
    tab.click(role(:tab, label))
    tab.right_click(css("#border-0-1"))
  }

  tab.press("n")
  before = stored(tab)
  book = backup.read(download_file(tab)) else Logbook {}
  expect book.visits.map(it => (it.shore, it.star, it.marks.size)) == [
    (:headland, :to_be_had, 1), (:lagoon, :to_be_had, 1), (:dunes, :to_be_had, 1),
    (:sandbar, :gone, 1),
  ]
  expect tab.downloads().map(it => it.name) == ["albatross-reunion.json"]
  expect tab.is_enabled("Undo") and tab.count(css("#nudge")) == 1 and stored(tab) == before
}

test "the file has moves that the browser couldn't save" {
  tab = open_tab("/")
  tab.set_storage_full(true)
  click_between(tab, :ada, :dot)
  expect backup.read(download_file(tab))?.current().marks == [:link(Pair(0, 3), :couple)]
}

test "the file has what another tab saved while this one slept" {
  set_time_limit(120s)
  tab = open_tab("/")
  click_between(tab, :ada, :dot)
  newer = Logbook { visits: [Visit { shore: :dunes, number: 7, star: :earned, is_won: true }] }
  store_text(tab, json.encode(newer), is_heard: false)
  expect backup.read(download_file(tab)) == newer
  expect tab.is_visible("Colony 7") and tab.is_disabled("Undo")
}

test "a new browser gets the open colony, the marks, the heart and the star" {
  set_time_limit(120s)
  first = open_tab("/")
  settle_unaided(first)
  first.click("Next colony")
  click_between(first, :ada, :ben)
  tab = open_tab("/", browser: "new")
  choose_file(tab, download_file(first))
  expect offer(tab) == ["This file holds ♥1 ★1"] and stored(tab) is none
  tab.click("Load")
  for _ in 0..2 {
    expect tab.count(css("dialog")) == 0 and tab.is_visible("Colony 2")
    expect link_shown(tab, :ada, :ben) == "couple" and has_no_steps(tab)
    expect tab.texts(css("[role='tab'][aria-selected='true']")) == ["Sandbar ♥1 ★1 settled"]
    tab.reload()
  }

  tab.click("Previous colony")
  expect tab.is_visible("The colony is settled") and star(tab) == "earned"
}

test "a new browser gets the record of help on an empty board" {
  set_time_limit(120s)
  first = open_tab("/")
  first.press("n")
  first.click(role(:tab, "Dunes"))
  tab = open_tab("/", browser: "new")
  load_file(tab, download_file(first))
  expect hearts(tab) == [] and tab.texts(css("[role='tab'][aria-selected='true']")) == ["Dunes"]
  expect tab.is_visible("Colony 1") and star(tab) == "still to be had"
  tab.click(role(:tab, "Sandbar"))
  expect tab.is_visible("Colony 1") and tab.is_disabled("Start over") and star(tab) == "gone"
}

test "a load erases later marks in both tabs, and leaves nothing to undo or redo" {
  set_time_limit(120s)
  first = open_tab("/")
  click_between(first, :ada, :dot)
  file = download_file(first)
  first.click("Undo")
  expect link_shown(first, :ada, :dot) == "open"
  first.click("Redo")
  expect has_just_ada_and_dot(first)
  click_between(first, :ben, :cleo)
  first.right_click(css("#border-5-6"))
  second = open_tab("/")
  expect second.count(css(".cross")) == 1
  load_file(first, file)
  for tab in [first, second] {
    expect has_just_ada_and_dot(tab) and has_no_steps(tab) and star(tab) == "still to be had"
  }
}

// Returns a file in which Ada and Dot are the only mark.
fn save_then_pair_more(tab: BrowserTab) -> Text {
  click_between(tab, :ada, :dot)
  file = download_file(tab)
  click_between(tab, :ben, :cleo)
  file
}

test "a load that's canceled changes nothing" {
  set_time_limit(120s)
  tab = open_tab("/")
  file = save_then_pair_more(tab)
  tab.press("n")
  before = stored(tab)
  choose_file(tab, file)
  if each(true, false) { tab.click("Cancel") } else { tab.press("escape") }
  tab.click("Back to the birds")
  expect tally(tab)[0] == "2 of 4" and stored(tab) == before and tab.count(css("#nudge")) == 1
  tab.click("Undo")
  expect has_just_ada_and_dot(tab)
}

test "a file that can't be read in full is refused, and another can then be chosen" {
  set_time_limit(120s)
  tab = open_tab("/")
  file = save_then_pair_more(tab)
  before = stored(tab)
  not_text: List<u8> = [0xff, 0xd8, 0xff]
  for contents in [[], concat(["hello"]), concat([file[..file.size / 2]]), not_text] {
    choose_file(tab, contents)
    expect tab.has_text(css("#refusal"), "can’t be read") and tab.count(role(:button, "Load")) == 0
    tab.click("Back to the birds")
    expect stored(tab) == before and tab.is_enabled("Undo")
  }

  tab.reload()
  expect tally(tab)[0] == "2 of 4" and tab.count(css("#damage")) == 0
  choose_file(tab, "hello")
  choose_file(tab, file)
  expect tab.count(css("#refusal")) == 0 and tab.count(role(:button, "Load")) == 1
  tab.click("Load")
  expect has_just_ada_and_dot(tab)
}

test "a file that lists a colony twice is refused" {
  set_time_limit(120s)
  tab = open_tab("/")
  settle_unaided(tab)
  tab.click("Next colony")
  click_between(tab, :ada, :ben)
  before = stored(tab)
  choose_file(tab, download_file(tab).replace(`"number":2`, `"number":1`))
  expect tab.count(role(:button, "Load")) == 0 and tab.has_text(css("#refusal"), "can’t be read")
  tab.click("Back to the birds")
  expect stored(tab) == before and tab.is_visible("Colony 2") and hearts(tab) == ["♥1 ★1"]
  expect link_shown(tab, :ada, :ben) == "couple" and tab.is_enabled("Undo")
}

test "a file that's loaded twice counts once" {
  set_time_limit(120s)
  first = open_tab("/")
  settle_unaided(first)
  (file, tab) = (download_file(first), open_tab("/", browser: "new"))
  for _ in 0..2 { load_file(tab, file) }
  expect hearts(tab) == ["♥1 ★1"]
}

test "the offer counts the file's hearts and stars over all shores, and not the browser's" {
  tab = open_save(json.encode(Logbook {
    visits: [Visit { shore: :dunes, number: 9, is_won: true }],
  }))

  visits = [
    Visit { shore: :sandbar, number: 1, star: :earned, is_won: true },
    Visit { shore: :lagoon, number: 1, star: :gone, is_won: true },
    Visit { shore: :headland, number: 4, star: :earned, is_won: true },
    Visit { shore: :dunes, number: 1, star: :gone },
  ]

  choose_file(tab, backup.write(Logbook { visits }))
  expect offer(tab) == ["This file holds ♥3 ★2"]
}

test "a file that the browser has no room for is refused, and loads once there is room" {
  set_time_limit(120s)
  tab = open_tab("/")
  file = save_then_pair_more(tab)
  before = stored(tab)
  tab.set_storage_full(true)
  choose_file(tab, file.replace(`"number":1`, `"number":100`))
  tab.click("Load")
  expect tab.has_text(css("#refusal"), "no room") and stored(tab) == before
  tab.click("Back to the birds")
  expect tab.is_visible("Colony 1") and tally(tab)[0] == "2 of 4" and tab.is_enabled("Undo")
  tab.set_storage_full(false)
  load_file(tab, file)
  expect has_just_ada_and_dot(tab)
}

test "an older file takes away no heart or star, and gives back no star that help has cost" {
  set_time_limit(120s)
  tab = open_tab("/")
  click_between(tab, :ada, :dot)
  file = download_file(tab)
  tab.press("h")
  tab.click("Next colony")
  settle_unaided(tab)
  load_file(tab, file)
  tab.reload()
  expect has_just_ada_and_dot(tab) and star(tab) == "gone" and hearts(tab) == ["♥1 ★1"]
  settle_unaided(tab)
  tab.click("Next colony")
  expect tab.is_disabled("Start over") and star(tab) == "earned" and hearts(tab) == ["♥2 ★1"]
}

test "a load keeps a win that the browser couldn't save, and one that this tab slept through" {
  set_time_limit(120s)
  tab = open_tab("/")
  file = download_file(tab)
  tab.set_storage_full(true)
  settle_unaided(tab)
  tab.set_storage_full(false)
  newer = Logbook { visits: [Visit { shore: :dunes, number: 7, is_won: true }] }
  store_text(tab, json.encode(newer), is_heard: false)
  load_file(tab, file)
  expect hearts(tab) == ["♥1 ★1", "♥1"] and tally(tab)[0] == "0 of 4"
  click_between(tab, :ada, :dot)
  tab.reload()
  expect hearts(tab) == ["♥1 ★1", "♥1"] and has_just_ada_and_dot(tab)
}

test "a load replaces a damaged save, whose text is still kept aside" {
  set_time_limit(120s)
  tab = open_tab("/")
  file = save_then_pair_more(tab)
  store_text(tab, "[squawk", is_heard: each(true, false))
  load_file(tab, file)
  for _ in 0..2 {
    expect has_just_ada_and_dot(tab) and tab.count(css("#damage")) == 0
    expect unread(tab) == "[squawk"
    tab.reload()
  }
}

test "saving and loading work by keyboard" {
  set_time_limit(120s)
  tab = open_tab("/")
  click_between(tab, :ada, :dot)
  tab.press("?")
  for key in ["tab", "enter", "escape"] { tab.press(key) }
  click_between(tab, :ben, :cleo)
  tab.focus("How to play")
  for key in ["enter", "tab", "tab"] { tab.press(key) }
  expect tab.is_focused("Load progress")
  choose_file(tab, tab.downloads()[0].body)
  expect tab.is_focused("Cancel")
  tab.press("enter")
  expect tab.is_focused("Load progress")
  choose_file(tab, tab.downloads()[0].body)
  for key in ["tab", "enter"] { tab.press(key) }
  expect has_just_ada_and_dot(tab) and tab.is_focused("How to play")
}

test "on any screen, the buttons, a refusal and the offer are all in view" {
  set_time_limit(120s)
  tab = open_device(each(false, true))
  file = download_file(tab)
  for (width, height) in screens {
    tab.resize(width, height)
    choose_file(tab, "hello")
    for target in ["Save progress", "Load progress", css("#refusal")] {
      expect is_within(tab.bounding_box(target), screen_box(width, height))
    }

    choose_file(tab, file)
    expect is_within(tab.bounding_box(css("dialog.confirm")), screen_box(width, height))
    expect not tab.overflows_horizontally(css("dialog"))
    tab.click("Load")
  }
}

test "a load that leaves the board as it was still clears each tab's steps and help" {
  set_time_limit(120s)
  (first, second) = (open_tab("/"), open_tab("/"))
  click_between(first, :ada, :dot)
  click_between(first, :ben, :cleo)
  first.click("Undo")
  key = each("n", "h")
  for tab in [first, second] { tab.press(key) }
  file = download_file(first)
  for tab in [first, second] { expect tab.count(css("#nudge, #hint")) == 1 }
  expect first.is_enabled("Undo") and first.is_enabled("Redo")
  load_file(each(first, second), file)
  for tab in [first, second] {
    expect has_just_ada_and_dot(tab) and has_no_steps(tab) and tab.count(css("#nudge, #hint")) == 0
  }

  click_between(first, :ben, :cleo)
  click_between(second, :finn, :gus)
  expect tally(first)[0] == "3 of 4"
}

test "a tab that couldn't save shows another's load, and keeps its own win" {
  set_time_limit(120s)
  (first, second) = (open_tab("/"), open_tab("/"))
  click_between(first, :ada, :dot)
  file = download_file(first)
  second.set_storage_full(true)
  settle_unaided(second)
  second.set_storage_full(false)
  load_file(first, file)
  for tab in [first, second] {
    expect has_just_ada_and_dot(tab) and hearts(tab) == ["♥1 ★1"]
  }
}

// Another tab loads Dunes 1 while this one sleeps.
fn sleep_through_a_load(tab: BrowserTab) {
  other = open_tab("/", browser: "other")
  load_file(other, backup.write(Logbook { visits: [Visit { shore: :dunes, number: 1 }] }))
  for key in other.stored_keys(:local) {
    store_text(tab, other.stored(:local, key), key: key, is_heard: false)
  }
}

test "a tab that slept through a load catches up, and doesn't bring back the marks that it erased" {
  set_time_limit(120s)
  tab = open_tab("/")
  click_between(tab, :ada, :dot)
  click_between(tab, :ben, :cleo)
  sleep_through_a_load(tab)
  before = stored(tab)
  tab.click(each(css("#border-5-6"), "Undo"))
  expect tally(tab)[0] == "0 of 7" and has_no_steps(tab) and stored(tab) == before
}

test "if it first does something else, its next move is made" {
  set_time_limit(120s)
  tab = open_tab("/")
  click_between(tab, :ada, :dot)
  sleep_through_a_load(tab)
  if each(none, some("Next colony"), some("Nudge me")) is some(button) {
    tab.click(button)
  } else {
    _ = download_file(tab)
  }

  tab.right_click(css("#border-0-1"))
  expect tab.count(css(".cross")) == 1 and tally(tab)[0].starts_with("0 of")
}

test "a file with every colony in it loads, and is saved again just as it was" {
  set_time_limit(180s)
  (file, tab) = (crowded_file(), open_tab("/"))
  expect file.size > 4_300_000
  choose_file(tab, file)
  expect offer(tab) == ["This file holds ♥3996 ★3996"]
  tab.click("Load")
  tab.reload()
  expect hearts(tab) == List.filled(4, "♥999 ★999") and tab.is_visible("Colony 999")
  expect download_file(tab) == file
}
