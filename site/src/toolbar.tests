import test_tabs { css, open_tab }
import ./playing { click_between, click_place, link_shown, nest_of, tally }

with test_tabs

test "undo brings back a couple that a move broke up, and redo makes the move again" {
  tab = open_tab("/")
  click_between(tab, :ada, :dot)
  click_between(tab, :ada, :ben)
  tab.press("ctrl+z")
  expect link_shown(tab, :ada, :dot) == "couple" and link_shown(tab, :ada, :ben) == "open"
  tab.click("Redo")
  expect link_shown(tab, :ada, :ben) == "couple" and tab.is_disabled("Redo")
}

test "a click that changes nothing isn't a step to undo" {
  tab = open_tab("/")
  click_place(tab, :ada, 0)
  expect tab.is_disabled("Undo") and tab.is_disabled("Start over")
}

test "starting over can be undone" {
  tab = open_tab("/")
  click_between(tab, :ada, :dot)
  click_place(tab, :gus, 0)
  tab.click("Start over")
  expect tally(tab) == ["0 of 4", "0 of 6"]
  tab.click("Undo")
  expect tally(tab) == ["1 of 4", "1 of 6"]
}

test "with Rule out chosen, a click and a drag both make crosses" {
  tab = open_tab("/")
  tab.click("Rule out")
  click_between(tab, :ada, :ben)
  tab.drag(css(nest_of(:gus)), css(nest_of(:hana)))
  expect tab.count(css(".cross")) == 2 and tally(tab)[0] == "0 of 4"
  tab.press("x")
  click_between(tab, :ada, :dot)
  expect tally(tab)[0] == "1 of 4"
}

test "crossing a couple off again isn't a step, and leaves Redo alone" {
  tab = open_tab("/")
  tab.click("Rule out")
  click_between(tab, :ada, :ben)
  click_between(tab, :gus, :hana)
  click_between(tab, :finn, :gus)
  tab.press("ctrl+z")
  tab.drag(css(nest_of(:ada)), css(nest_of(:ben)))
  expect tab.count(css(".cross")) == 2 and tab.is_enabled("Redo")
}
