import json
import random
import test_tabs { BrowserTab, css, open_tab }
import ./colony { Pair }
import ./logbook { Logbook, Visit }
import ./playing {
  click_between, colony_shown, hearts, link_shown, settle_by_hints, settle_unaided, star, tally,
  winning_marks,
}
import ./storing { change_unheard, first_save, open_save, store_text, stored }

with test_tabs

test "a win without help earns a star, which a replay by hints doesn't take or count again" {
  set_time_limit(120s)
  tab = open_tab("/")
  tab.click("How to play")
  tab.press("escape")
  click_between(tab, :ada, :ben)
  expect tab.count(css("#troubles li")) == 1 and star(tab) == "still to be had"
  settle_unaided(tab)
  expect hearts(tab) == ["♥1 ★1"] and star(tab) == "earned"
  tab.click("Start over")
  settle_by_hints(tab)
  tab.reload()
  expect hearts(tab) == ["♥1 ★1"] and star(tab) == "earned"
}

test "one nudge on an empty board costs that colony's star, and no other's" {
  set_time_limit(120s)
  tab = open_tab("/")
  tab.press("n")
  expect star(tab) == "gone" and tab.is_disabled("Undo")
  tab.click("Next colony")
  expect star(tab) == "still to be had"
  settle_unaided(tab)
  tab.reload()
  tab.click("Previous colony")
  expect star(tab) == "gone"
  settle_unaided(tab)
  expect hearts(tab) == ["♥2 ★1"] and star(tab) == "gone"
}

test "a hint that's closed in one tab costs the star in another" {
  set_time_limit(120s)
  (first, second) = (open_tab("/"), open_tab("/"))
  first.press("h")
  first.click("Close")
  settle_unaided(second)
  expect hearts(first) == ["♥1"] and hearts(second) == ["♥1"]
}

test "help in one tab leaves Undo, Redo and the card alone in both" {
  set_time_limit(120s)
  (first, second) = (open_tab("/"), open_tab("/"))
  click_between(first, :ada, :dot)
  click_between(first, :ben, :cleo)
  first.click("Undo")
  first.click(css("#bird-4"))
  second.press(each("n", "h"))
  expect star(first) == "gone" and first.texts(css("#profile h2")) == ["Eli"]
  first.press("n")
  expect first.is_enabled("Undo") and second.count(css("#nudge, #hint")) == 1
  first.click("Redo")
  expect tally(second)[0] == "2 of 4" and second.count(css("#nudge, #hint")) == 0
}

test "a tab that slept through another's help earns no star with its winning move" {
  visit = Visit { shore: :sandbar, number: 1, star: :to_be_had, marks: winning_marks[1..] }
  tab = open_save(json.encode(Logbook { visits: [visit] }))
  change_unheard(tab, book => book.note_help(:sandbar, 1))
  expect star(tab) == "still to be had"
  click_between(tab, :ada, :dot)
  expect hearts(tab) == ["♥1"] and star(tab) == "gone"
}

test "a tab that slept through another's moves helps with its own colony's latest marks" {
  tab = open_tab("/")
  click_between(tab, :ada, :dot)
  has_moved_on = each(false, true)
  change_unheard(tab, book => {
    book.visits[0].marks.push(:link(Pair(6, 7), :couple))
    if has_moved_on { book.open(:sandbar, 2) }
  })

  tab.press("n")
  expect tab.is_visible("1 mark is wrong.") and link_shown(tab, :gus, :hana) == "couple"
  expect star(tab) == "gone" and tab.is_disabled("Undo")
  tab.click("Next colony")
  expect star(tab) == "still to be had"
}

test "what was played before there were stars counts as helped, and damaged marks cost no star" {
  set_time_limit(120s)
  tab = open_save(first_save)
  expect hearts(tab) == ["♥1"] and star(tab) == "gone" and tab.count(css("#damage")) == 0
  tab.click("Start over")
  settle_unaided(tab)
  tab.click("Next colony")
  settle_unaided(tab)
  expect hearts(tab) == ["♥3 ★1"]

  (before, some(after)) =
    (stored(tab) else "").cut_last_text("couple") else panic("colony 3 is saved last")
  store_text(tab, before + "cuple" + after)
  tab.reload()
  expect tab.has_text(css("#damage"), "saved progress couldn’t be read")
  expect hearts(tab) == ["♥3 ★1"] and star(tab) == "earned"
}

type Deed = settle | nudge | hint | undo | start_over | next_colony | previous_colony | reload

test "whatever is done in either of two tabs, a star goes by which came first, the win or help" {
  set_time_limit(180s)
  var rng = random.new(each(0..3)), stars = Map<Int, Text>()
  tabs = [open_tab("/"), open_tab("/")]
  for _ in 0..24 {
    tab = tabs[rng.below(2)]
    match Deed.all[rng.below(Deed.all.size)] {
      :settle => {
        tab.press("escape")
        if tab.is_enabled("Start over") { tab.click("Start over") }
        settle_unaided(tab)
      }
      :nudge => tab.press("n")
      :hint => tab.press("h")
      :undo => tab.press("ctrl+z")
      :start_over => if tab.is_enabled("Start over") { tab.click("Start over") }
      :next_colony => tab.click("Next colony")
      :previous_colony => if tab.is_enabled("Previous colony") { tab.click("Previous colony") }
      :reload => tab.reload()
    }

    number = colony_shown(tab)
    if tab.count(css("#nudge, #hint")) > 0 { _ = stars.get_or_insert(number, "gone") }
    if tab.count(css("#victory")) > 0 { _ = stars.get_or_insert(number, "earned") }
    earned = stars.count((_, fate) => fate == "earned")
    for shown in tabs {
      expect star(shown) == (stars.get(number) else "still to be had")
      expect hearts(shown).filter_map(it => it.cut_text("★").1)
        == if earned == 0 { [] } else { ["{earned}"] }
    }
  }

  expect not stars.is_empty()
}
