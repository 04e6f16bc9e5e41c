import test_tabs { css, open_tab }
import ./playing { nest_of, ranking_shown }

with test_tabs

test "each bird stands on the grid with its name, its dance and what's known of its ranking" {
  tab = open_tab("/")
  expect tab.texts(css(".name")) == ["Ada", "Ben", "Cleo", "Dot", "Eli", "Finn", "Gus", "Hana"]
  expect tab.attribute(css(nest_of(:eli)), "transform") == "translate(370.0 268.6)"
  expect tab.attribute(css("{nest_of(:eli)} .own-dance .token"), "data-dance") == "Strut"
  expect tab.count(css("{nest_of(:eli)} .pose-strut")) == 1
  expect ranking_shown(tab, :ada) == ["Sky Call", "Strut", "Bow", "Wing Fan"]
  expect ranking_shown(tab, :eli) == ["?", "Wing Fan", "?", "Strut"]
}

test "the rules are on the first screen, and in a dialog afterward" {
  tab = open_tab("/")
  expect tab.count(css("#guide .rule")) == 4
  tab.click(css(nest_of(:ada)))
  expect tab.count(css(".rule")) == 0
  tab.click("How to play")
  expect tab.count(css("dialog .rule")) == 4
  tab.press("escape")
  expect tab.count(css("dialog")) == 0
}
