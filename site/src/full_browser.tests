// What becomes of each tab's progress when the browser is full for a while.
import test_tabs { BrowserTab, css, open_tab }
import ./playing { click_between, hearts, link_shown, settle_unaided, tally }
import ./progress { choose, offer, save }

with test_tabs

pub fn says_unsaved(tab: BrowserTab) -> Bool { tab.has_text(css("body"), "couldn't be saved") }

test "a tab whose save has failed shows another's move, and goes on saving" {
  set_time_limit(120s)
  (first, second) = (open_tab("/"), open_tab("/"))
  click_between(first, :ada, :dot)
  first.set_storage_full(true)
  click_between(first, :ben, :cleo)
  expect says_unsaved(first)
  first.set_storage_full(false)
  first.click("Dismiss")
  click_between(second, :eli, :hana)
  expect link_shown(first, :eli, :hana) == "couple" and first.is_disabled("Undo")
  settle_unaided(first)
  first.click("Next colony")
  click_between(first, :ada, :ben)
  for tab in [first, second] {
    tab.reload()
    expect hearts(tab) == ["♥1 ★1"] and tab.is_visible("Colony 2")
    expect link_shown(tab, :ada, :ben) == "couple" and tally(tab)[0] == "1 of 4"
  }
}

test "its file and its next move keep the hearts and stars of both tabs" {
  set_time_limit(120s)
  (first, second) = (open_tab("/"), open_tab("/"))
  click_between(first, :ada, :dot)
  first.set_storage_full(true)
  settle_unaided(first)
  first.set_storage_full(false)
  second.click("Next colony")
  settle_unaided(second)
  elsewhere = open_tab("/", browser: "new")
  choose(elsewhere, save(first))
  expect offer(elsewhere) == ["This file holds ♥2 ★2"]
  first.click("Next colony")
  expect first.is_visible("Colony 3")
  click_between(first, :ada, :ben)
  for tab in [first, second] {
    tab.reload()
    expect hearts(tab) == ["♥2 ★2"]
  }
}
