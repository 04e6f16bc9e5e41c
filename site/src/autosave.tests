// A tab that sleeps, and a save that's old or damaged. full_browser.tests has saves that fail.
import test_tabs { BrowserTab, css, open_tab, role, wait }
import ./colony { Pair }
import ./playing { click_between, hearts, link_shown, settle_unaided, star, tally }
import ./screens { fits_down, screen_box, screens }
import ./storing { change_unheard, first_save, open_save, store_text, stored, unread }

with test_tabs

test "the game can be played when what's saved is garbled, or nothing can be saved" {
  tab = open_tab("/")
  if each(true, false) { store_text(tab, "[squawk") } else { tab.set_storage_full(true) }

  tab.reload()
  click_between(tab, :ada, :dot)
  click_between(tab, :ben, :cleo)
  expect tally(tab)[0] == "2 of 4"
}

test "a tab that slept through another's move catches up, and doesn't save over it" {
  set_time_limit(120s)
  tab = open_tab("/")
  click_between(tab, :ada, :dot)
  click_between(tab, :eli, :hana)
  tab.press("ctrl+z")
  tab.press("h")
  tab.click(css("#hint li:last-child button"))
  change_unheard(tab, book => book.visits[0].marks.push(:link(Pair(1, 2), :couple)))
  expect link_shown(tab, :ben, :cleo) == "open"
  tab.click(each(css("#border-5-6"), css("#advice"), "Undo", "Redo", "Start over"))
  expect link_shown(tab, :ben, :cleo) == "couple" and tally(tab)[0] == "2 of 4"
  expect tab.is_disabled("Undo") and tab.is_disabled("Redo") and tab.count(css("#hint")) == 0

  click_between(tab, :finn, :gus)
  tab.reload()
  expect tally(tab)[0] == "3 of 4"
}

test "a tab that missed a load's save, and only hears of the load, keeps its own help" {
  tab = open_tab("/")
  tab.press("n")
  loaded = Logbook { visits: [Visit { shore: :sandbar, number: 1, star: :to_be_had }] }
  store_text(tab, json.encode(loaded), is_heard: false)
  store_text(tab, "another load", key: load_key)
  expect tab.count(css("#nudge")) == 0 and star(tab) == "gone"
}

const warning = "saved progress couldn’t be read"

fn is_warning(tab: BrowserTab) -> Bool { tab.has_text(css("main"), warning) }

const misspelled_save = first_save.replace(`"high":1},"couple"`, `"high":1},"cuple"`)

test "the first version's save opens with all its marks and wins, and no warning" {
  tab = open_save(first_save)
  expect link_shown(tab, :ada, :ben) == "couple" and hearts(tab) == ["♥1"] and not is_warning(tab)
  tab.click("Previous colony")
  expect tab.is_visible("The colony is settled")
  expect tab.stored_keys(:local) == [storing.save_key]
}

test "a damaged mark costs only its own colony's marks, and the page says so" {
  tab = open_save(misspelled_save)
  expect hearts(tab) == ["♥1"] and tab.is_visible("Colony 2") and tally(tab)[0] == "0 of 4"
  expect is_warning(tab)
  tab.click("Previous colony")
  expect tab.is_visible("The colony is settled") and is_warning(tab)
  tab.click("Next colony")
  click_between(tab, :ada, :ben)
  expect not is_warning(tab)
  tab.reload()
  expect link_shown(tab, :ada, :ben) == "couple" and hearts(tab) == ["♥1"] and not is_warning(tab)
  expect unread(tab) == misspelled_save
}

test "a save that can't be read at all starts afresh, and the page says so" {
  tab = open_save("[squawk")
  expect tab.is_visible("Colony 1") and tally(tab) == ["0 of 4", "0 of 6"] and hearts(tab) == []
  expect is_warning(tab)
  tab.click("Dismiss")
  expect not is_warning(tab)
  click_between(tab, :ada, :dot)
  expect not is_warning(tab)
  tab.reload()
  expect tally(tab)[0] == "1 of 4" and not is_warning(tab)
  expect unread(tab) == "[squawk"
}

test "a tab that's open when the save is damaged says so, even if it slept through that" {
  is_heard = each(true, false)
  damaged = each(misspelled_save, first_save.replace(`"high":1},"couple"]`, `"high":1},"cou`))
  tab = open_save(first_save)
  store_text(tab, damaged, is_heard: is_heard)
  if not is_heard { tab.click("Start over") }
  expect is_warning(tab) and hearts(tab) == ["♥1"] and tally(tab)[0] == "0 of 4"
  expect unread(tab) == damaged

  click_between(tab, :ada, :ben)
  tab.reload()
  expect hearts(tab) == ["♥1"] and tally(tab)[0] == "1 of 4" and not is_warning(tab)
}

test "a colony that's listed twice is damage, and can still be played" {
  set_time_limit(120s)
  tab = open_tab("/")
  settle_unaided(tab)
  tab.click("Next colony")
  if each(true, false) { click_between(tab, :ada, :ben) } else { settle_unaided(tab) }
  damaged = (stored(tab) else "").replace(`"number":2`, `"number":1`)
  store_text(tab, damaged, is_heard: false)
  tab.reload()
  expect is_warning(tab) and hearts(tab) == ["♥1 ★1"]
  expect tab.is_visible("Colony 1") and tab.is_visible("The colony is settled")
  tab.click("Start over")
  for _ in 0..2 {
    expect tally(tab) == ["0 of 4", "0 of 6"] and hearts(tab) == ["♥1 ★1"] and not is_warning(tab)
    tab.reload()
  }
}

test "of two entries with as many marks, the earlier's are kept, with the help of either" {
  visits = [
    Visit { shore: :sandbar, number: 1, star: :to_be_had, marks: [:link(Pair(0, 3), :couple)] },
    Visit { shore: :dunes, number: 5, star: :earned, is_won: true },
    Visit { shore: :sandbar, number: 1, star: :gone, marks: [:link(Pair(1, 2), :couple)] },
  ]

  tab = open_save(json.encode(Logbook { visits }))
  expect is_warning(tab) and tab.is_visible("Colony 1") and star(tab) == "gone"
  expect link_shown(tab, :ada, :dot) == "couple" and tally(tab)[0] == "1 of 4"
  expect tab.texts(role(:tab)) == ["Sandbar", "Dunes ♥1 ★1 settled", "Lagoon", "Headland"]
}

test "on any screen, the warning is in view when the page opens" {
  set_time_limit(120s)
  tab = open_save(misspelled_save)
  for (width, height) in screens + [(667, 375)] {
    tab.resize(width, height)
    tab.reload()
    wait(200ms)
    box = tab.bounding_box(css("#damage"))
    expect box.y >= 0.0 and fits_down(box, screen_box(width, height), fit: :to_a_pixel)
  }
}
