import test_tabs { css, open_tab, role }
import ./playing { click_between, click_place, link_shown, star, tally }

with test_tabs

test "each colony keeps its own marks, through a reload" {
  tab = open_tab("/")
  click_between(tab, :ada, :dot)
  click_place(tab, :gus, 0)
  tab.click("Next colony")
  expect tally(tab)[0] == "0 of 4" and tab.is_disabled("Undo")
  tab.reload()
  expect tab.is_visible("Colony 2")
  tab.click("Previous colony")
  expect tally(tab) == ["1 of 4", "1 of 6"] and tab.is_disabled("Previous colony")
}

test "a shore opens at the colony where it was left, with no bird selected" {
  tab = open_tab("/")
  tab.click("Next colony")
  tab.click(role(:tab, "Headland"))
  expect tab.count(css(".nest")) == 22 and tab.is_visible("Colony 1")
  tab.click(css("#bird-21"))
  expect tab.texts(css("#profile h2")) == ["Vic"]
  tab.click(role(:tab, "Sandbar"))
  expect tab.count(css(".nest")) == 8 and tab.is_visible("Colony 2")
  expect tab.count(css("#profile")) == 0
}

test "two tabs share a game, and neither can undo the other's moves" {
  (first, second) = (open_tab("/"), open_tab("/"))
  click_between(first, :ada, :dot)
  click_between(second, :ben, :cleo)
  expect tally(first)[0] == "2 of 4" and first.is_disabled("Undo")
  second.click("Undo")
  expect link_shown(first, :ada, :dot) == "couple" and tally(first)[0] == "1 of 4"
}

test "another tab's change of colony closes a hint, and leaves each tab its own tool" {
  set_time_limit(120s)
  (first, second) = (open_tab("/"), open_tab("/"))
  first.click("Rule out")
  first.click("Act out a hint")
  expect first.count(css("#hint")) == 1 and first.count(css(".offstage")) > 0
  second.click("Next colony")
  expect first.is_visible("Colony 2") and first.count(css("#hint, .offstage")) == 0
  expect star(first) == "still to be had"
  expect first.attribute("Rule out", "aria-pressed") == "true"
  expect second.attribute("Rule out", "aria-pressed") == "false"
  first.click("Previous colony")
  expect star(first) == "gone" and star(second) == "gone"
  first.reload()
  expect first.attribute("Rule out", "aria-pressed") == "false"
}
