import test_tabs { css, open_tab }
import ./playing { nest_of, ranking_shown }

with test_tabs

test "each bird stands on the grid with its name, its dance and what's known of its ranking" {
  tab = open_tab("/")
  expect tab.texts(css(".name")) == ["Ada", "Ben", "Cleo", "Dot", "Eli", "Finn", "Gus", "Hana"]
  expect tab.attribute(css(nest_of(:eli)), "transform") == "translate(370.0 268.6)"
  expect tab.attribute(css("{nest_of(:eli)} .own-dance .token"), "data-dance") == "Strut"
  expect tab.count(css("{nest_of(:eli)} .pose-strut")) == 1
  expect ranking_shown(tab, :ada) == ["Sky Call", "Strut", "Bow", "Wing Fan"]
  expect ranking_shown(tab, :eli) == ["?", "Wing Fan", "?", "Strut"]
}
