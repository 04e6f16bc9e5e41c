import json
import random
import test_tabs { BrowserTab, css, open_tab, role }
import ./logbook { Logbook, Visit }
import ./playing {
  click_between, fill_ranking, hearts, pair_everyone, settle_by_hints, settle_unaided, tally,
  troubles,
}
import ./storing { open_save, settled_in_first_save }

with test_tabs

test "a full board wins only when nobody would elope" {
  set_time_limit(120s)
  tab = open_tab("/")
  pair_everyone(tab)
  fill_ranking(tab, :dot, ["Wing Fan 2nd", "Sky Call 4th"])
  fill_ranking(tab, :eli, ["Bow 1st", "Sky Call 3rd"])
  expect tab.count(css("#victory")) == 0

  // With the Bow first, Gus wants Hana, who would rather have a Bow than Eli's Strut.
  fill_ranking(tab, :gus, ["Bow 1st", "Wing Fan 4th"])
  expect tally(tab) == ["4 of 4", "6 of 6"] and troubles(tab) == ["Gus and Hana would elope."]
  expect tab.count(css("#victory, .settled")) == 0

  fill_ranking(tab, :gus, ["Wing Fan 1st", "Bow 4th"])
  expect tab.is_visible("The colony is settled") and tab.has_text(css("#victory"), "All 4 couples")
  expect tab.count(css("#profile, #guide")) == 0
  tab.click("Try the Dunes")
  expect tally(tab)[0] == "0 of 7" and tab.texts(css(".settled")) == ["♥1 ★1 settled"]
}

test "the example in README.md runs as shown" {
  set_time_limit(120s)
  tab = open_tab("/")
  click_between(tab, :ada, :ben)
  expect troubles(tab) == ["Dot’s glance at Ben doesn’t fit."]
  tab.click("Undo")
  pair_everyone(tab)
  expect tally(tab)[0] == "4 of 4" and troubles(tab) == []
  fill_ranking(tab, :dot, ["Wing Fan 2nd", "Sky Call 4th"])
  fill_ranking(tab, :eli, ["Bow 1st", "Sky Call 3rd"])
  fill_ranking(tab, :gus, ["Bow 1st"])
  expect troubles(tab) == ["Gus and Hana would elope."]
  for choice in ["Wing Fan 1st", "Bow 4th"] { tab.click(choice) }
  expect tab.is_visible("The colony is settled") and hearts(tab) == ["♥1 ★1"]
}

test "a colony that's started over keeps its win, and isn't counted again" {
  set_time_limit(120s)
  tab = open_tab("/")
  settle_by_hints(tab)
  tab.click("Start over")
  tab.click("Next colony")
  tab.click("Previous colony")
  tab.reload()
  expect tally(tab) == ["0 of 4", "0 of 6"] and not tab.is_visible("The colony is settled")
  expect hearts(tab) == ["♥1"]
  settle_by_hints(tab)
  expect hearts(tab) == ["♥1"]
}

test "a win that the first version saved outlasts a stray click" {
  tab = open_save(`{"visits":[` + settled_in_first_save + "]}")
  expect tab.is_visible("The colony is settled")
  click_between(tab, :ada, :dot)
  tab.reload()
  expect tally(tab) == ["3 of 4", "6 of 6"] and not tab.is_visible("The colony is settled")
  expect hearts(tab) == ["♥1"]
}

test "the last colony of a shore only leads to the next shore, where that was left" {
  set_time_limit(120s)
  visits = [
    Visit { shore: :dunes, number: 3, star: :to_be_had },
    Visit { shore: :sandbar, number: 999, star: :to_be_had },
  ]

  tab = open_save(json.encode(Logbook { visits }))
  settle_unaided(tab)
  expect tab.is_disabled("Next colony") and tab.texts(css("#victory button")) == ["Try the Dunes"]
  tab.click("Try the Dunes")
  expect tab.is_visible("Colony 3")
  expect tab.texts(css("[role='tab'][aria-selected='true']")) == ["Dunes"]
}

test "a win on the last shore only leads to another colony" {
  set_time_limit(180s)
  tab = open_tab("/")
  tab.click(role(:tab, "Headland"))
  settle_by_hints(tab)
  expect tab.texts(css("#victory button")) == ["Another colony"]
}

type Deed = settle | stray_click | undo | redo | start_over | other_colony | reload

fn perform(tab: BrowserTab, deed: Deed) {
  match deed {
    :settle => settle_by_hints(tab)
    :stray_click => tab.right_click(css("#border-0-3"))
    :undo => tab.press("ctrl+z")
    :redo => tab.press("ctrl+shift+z")
    :start_over => if tab.is_enabled("Start over") { tab.click("Start over") }
    :other_colony =>
      tab.click(if tab.is_enabled("Previous colony") { "Previous colony" } else { "Next colony" })
    :reload => tab.reload()
  }
}

test "whatever is done in either of two tabs, the hearts count the colonies that were ever settled" {
  set_time_limit(180s)
  var rng = random.new(each(0..4)), won = Set<List<Text>>()
  tabs = [open_tab("/"), open_tab("/")]
  for _ in 0..30 {
    tab = tabs[rng.below(2)]
    perform(tab, Deed.all[rng.below(Deed.all.size)])
    if tab.is_visible("The colony is settled") { won.add(tab.texts(css("#colony-number"))) }
    for shown in tabs {
      expect hearts(shown) == if won.is_empty() { [] } else { ["♥{won.size}"] }
    }
  }

  expect not won.is_empty()
}
