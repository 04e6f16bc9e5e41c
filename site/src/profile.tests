import test_tabs { css, open_tab }
import ./playing { link_shown, nest_of, ranking_shown, winning_marks }
import ./storing { store_marks }

with test_tabs

test "a bird's card lists its ranking, its neighbors and its glances" {
  tab = open_tab("/")
  tab.click(css(nest_of(:ben)))
  expect tab.texts(css("#admires .given")) == ["Wing Fan", "Strut", "Sky Call", "Bow"]
  expect tab.texts(css("#neighbors .who"))
    == ["Ada Sky Call", "Cleo Wing Fan", "Dot Sky Call", "Eli Strut"]
  expect tab.texts(css(".clue")) == ["Dot would rather have Ben, who is happier elsewhere."]
}

test "choosing a dance for a second place moves it, so that there's no tie" {
  tab = open_tab("/")
  tab.click(css(nest_of(:eli)))
  tab.click("Bow 1st")
  tab.click("Bow 3rd")
  expect ranking_shown(tab, :eli) == ["?", "Wing Fan", "Bow", "Strut"]
  expect tab.attribute(css("#admires [aria-pressed='true']"), "aria-label") == "Bow 3rd"
  tab.click("Bow 3rd")
  expect ranking_shown(tab, :eli) == ["?", "Wing Fan", "?", "Strut"]
}

test "the card pairs neighbors and rules them out" {
  tab = open_tab("/")
  tab.click(css(nest_of(:eli)))
  tab.click("Pair with Hana")
  expect tab.attribute(css("#bird-4"), "aria-label")
    == "Eli, Strut. Admires unknown, Wing Fan, unknown, Strut. Paired with Hana."
  tab.click("Rule out Hana")
  expect link_shown(tab, :eli, :hana) == "ruled_out"
  expect tab.attribute("Pair with Hana", "aria-pressed") == "false"
}

test "the keyboard moves among the birds, fills blanks and reaches the card" {
  tab = open_tab("/")
  tab.focus(css("#bird-0"))
  for (key, bird) in [
    ("left", "Ada"), ("up", "Ada"), ("right", "Ben"), ("down", "Eli"), ("down", "Gus"),
  ] {
    tab.press(key)
    expect tab.texts(css("#profile h2")) == [bird]
  }

  tab.press("4")
  expect ranking_shown(tab, :gus) == ["?", "Strut", "Sky Call", "Bow"]
  tab.press("enter")
  tab.press("tab")
  expect tab.is_focused("Bow 1st")
  tab.press("escape")
  expect tab.is_focused(css("#bird-6"))
}

type Scene = playing | hint | changed_elsewhere | settled

test "whatever is beside the island, a click or Enter on a bird gives its card" {
  set_time_limit(120s)
  tab = open_tab("/")
  tab.focus(css("#bird-0"))
  match each(Scene.all) {
    :playing => {}
    :hint => tab.press("h")
    :changed_elsewhere => store_marks(tab, :sandbar, 1, [:link(Pair(0, 3), :couple)])
    :settled => {
      store_marks(tab, :sandbar, 1, winning_marks)
      expect tab.is_visible("The colony is settled")
    }
  }

  tab.press("enter")
  expect tab.texts(css("#profile:focus h2")) == ["Ada"]
  tab.click(css("#bird-4"))
  expect tab.texts(css("#profile h2")) == ["Eli"]
}
