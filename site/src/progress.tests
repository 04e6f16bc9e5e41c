import json
import test_tabs { BrowserTab, css, open_tab, role }
import ./colony { Pair }
import ./logbook { Logbook, Visit }
import ./playing { click_between }

with test_tabs

fn stored(tab: BrowserTab) -> Text? { tab.stored(:local, "albatross-reunion") }

// Returns the file's text.
fn save(tab: BrowserTab) -> Text {
  tab.click("How to play")
  tab.click("Save progress")
  tab.click("Back to the birds")
  tab.downloads().last()?.text() else panic("a file was downloaded")
}

test "one file holds all four shores, and saving it changes nothing" {
  tab = open_tab("/")
  for shore in ["Headland", "Lagoon", "Dunes", "Sandbar"] {
    tab.click(role(:tab, shore))
    tab.right_click(css("#border-0-1"))
  }

  tab.press("n")
  before = stored(tab)
  book = backup.read(save(tab)) else Logbook {}
  expect book.visits.map(it => (it.level, it.star, it.marks.size)) == [
    (:headland, :to_be_had, 1), (:lagoon, :to_be_had, 1), (:dunes, :to_be_had, 1),
    (:sandbar, :gone, 1),
  ]
  expect tab.downloads().map(it => it.name) == ["albatross-reunion.json"]
  expect tab.is_enabled("Undo") and tab.count(css("#nudge")) == 1 and stored(tab) == before
}

test "the file has moves that the browser couldn't save" {
  tab = open_tab("/")
  tab.set_storage_full(true)
  click_between(tab, :ada, :dot)
  expect backup.read(save(tab))?.current().marks == [:link(Pair(0, 3), :couple)]
}

test "the file has what another tab saved while this one slept" {
  tab = open_tab("/")
  click_between(tab, :ada, :dot)
  newer = Logbook { visits: [Visit { level: :dunes, number: 7, star: :earned, is_won: true }] }
  tab.store(:local, "albatross-reunion", json.encode(newer), is_heard: false)
  expect backup.read(save(tab)) == newer
  expect tab.is_visible("Colony 7") and tab.is_disabled("Undo")
}
