import test_tabs { BrowserTab, css, open_tab, role, wait }
import ./colony { Pair }
import ./game { Move }
import ./shore { Shore }
import ./playing {
  click_between, fill_ranking, link_shown, pair_everyone, ranking_shown, tally, troubles,
}
import ./screens { fits_down, is_within, open_device, screen_box, screens }
import ./storing { store_marks }

with test_tabs

fn caption(tab: BrowserTab) -> List<Text> { tab.texts(css("#hint [aria-current='step']")) }

test "a hint acts out the elopement that a wrong couple would cause, and marks nothing itself" {
  tab = open_tab("/")
  click_between(tab, :ada, :ben)
  tab.click("Act out a hint")
  expect caption(tab) == ["Suppose that Ada and Ben are a couple."]
  expect tab.texts(css(".nest:not(.offstage) .name")) == ["Ada", "Ben"]
  wait(3s)
  expect tab.count(css(".longing[transform$='rotate(0)']")) == 1
  wait(3s)
  expect tab.count(css(".longing[transform$='rotate(180)']")) == 1
  expect link_shown(tab, :cleo, :eli) == "couple" and tab.count(css(".supposed")) == 1
  wait(3s)
  expect caption(tab) == ["So Ben and Cleo elope, and leave Ada and Eli behind."]
  expect tab.texts(css(".nest:has(.away) .name")) == ["Ben", "Cleo"]
  expect tab.attribute(css(".tryst"), "transform") == "translate(370.0 130.0)"
  expect tab.count(css(".crack")) == 2
  wait(10s)
  expect link_shown(tab, :cleo, :eli) == "open" and tally(tab)[0] == "1 of 4"
  tab.click("Part Ada and Ben")
  expect tally(tab)[0] == "0 of 4" and tab.count(css("#hint, .offstage")) == 0
}

test "an elopement that's on the board is acted out with no supposing" {
  tab = open_tab("/")
  click_between(tab, :ada, :ben)
  click_between(tab, :cleo, :eli)
  expect troubles(tab) == ["Ben and Cleo would elope.", "Dot’s glance at Ben doesn’t fit."]
  tab.click("Act out a hint")
  expect tab.texts(css("#advice")) == ["Part Ada and Ben"]
  expect tab.texts(css("#hint li")) == [
    "Ben would rather have Cleo’s Wing Fan than Ada’s Sky Call.",
    "Cleo would rather have Ben’s Wing Fan than Eli’s Strut.",
    "So Ben and Cleo elope, and leave Ada and Eli behind.",
    "Ada and Ben don’t belong together.",
  ]
}

test "an earlier deduction shows on the island, but isn't written on the player's board" {
  tab = open_tab("/")
  tab.click(role(:tab, "Headland"))
  tab.click(css("#border-4-9"))
  tab.click("Act out a hint")
  expect caption(tab) == ["Ada and Ben can’t be a couple, since Ada and Eli would elope."]
  expect tab.texts(css(".nest:not(.offstage) .name")) == ["Ada", "Ben", "Eli"]
  expect tab.count(css("#border-0-1 .cross")) == 1 and tab.count(css(".shared-nest")) == 0
  wait(3s)
  expect caption(tab) == ["Suppose that Eli and Juno are a couple."]
  expect tab.count(css("#border-0-1 .cross")) == 1 and tab.count(css(".shared-nest")) == 1
  tab.click("Part Eli and Juno")
  expect tab.count(css(".cross, .shared-nest")) == 0 and tab.is_disabled("Start over")
}

test "a wrong cross is acted out, and the button erases only that" {
  tab = open_tab("/")
  tab.right_click(css("#border-5-6"))
  tab.press("h")
  expect caption(tab) == ["Suppose that Finn and Gus stay apart."]
  expect tab.texts(css(".nest:not(.offstage) .name")) == ["Finn", "Gus"]
  wait(3s)
  expect link_shown(tab, :dot, :finn) == "couple" and link_shown(tab, :finn, :gus) == "ruled_out"
  wait(10s)
  expect caption(tab) == ["Finn and Gus were ruled out too soon."]
  tab.click("Give Finn and Gus a chance")
  expect tab.count(css(".cross, .shared-nest")) == 0 and tab.is_disabled("Start over")
}

test "each way to go on from a wrong guess shows in the ranking, and the button erases the guess" {
  tab = open_tab("/")
  store_marks(tab, :sandbar, 8, [])
  pair_everyone(tab)
  fill_ranking(tab, :ben, ["Sky Call 1st"])
  tab.press("h")
  expect ranking_shown(tab, :ben) == ["Sky Call", "?", "Strut", "?"]
  tab.click("First try the Bow 2nd and the Wing Fan 4th.")
  expect ranking_shown(tab, :ben) == ["Sky Call", "Bow", "Strut", "Wing Fan"]
  tab.click("Now try the Wing Fan 2nd and the Bow 4th.")
  expect ranking_shown(tab, :ben) == ["Sky Call", "Wing Fan", "Strut", "Bow"]
  tab.click("Erase that guess")
  expect tally(tab)[0] == "4 of 4" and tally(tab)[1].starts_with("0 of")
}

test "choosing a line holds the scene there, and asking again starts it over" {
  tab = open_tab("/")
  tab.press("h")
  tab.click("So Ben and Cleo elope, and leave Ada and Eli behind.")
  wait(20s)
  expect tab.count(css(".lover")) == 2
  tab.press("h")
  wait(2s)
  tab.press("h")
  wait(2s)
  expect caption(tab) == ["Suppose that Ada and Ben are a couple."]
}

test "a hint that's interrupted leaves no trace" {
  set_time_limit(120s)
  tab = open_tab("/")
  click_between(tab, :finn, :gus)
  click_between(tab, :finn, :gus)
  for interruption in 0..4 {
    tab.press("h")
    expect tab.count(css("#hint")) == 1
    match interruption {
      0 => tab.press("escape")
      1 => tab.click(css(".curtain"))
      2 => tab.click("Undo")
      else => tab.click(role(:tab, "Dunes"))
    }

    wait(10s)
    expect tab.count(css("#hint, .offstage, .supposed, .acting, .curtain")) == 0
  }
}

test "taking every hint's advice settles the colony" {
  set_time_limit(120s)
  tab = open_tab("/")
  for _ in 0..20 {
    tab.press("h")
    if tab.count(css("#advice")) == 0 { break }
    tab.click(css("#advice"))
  }

  expect tab.is_visible("The colony is settled")
}

// Presses Tab until the hint's advice has the focus. The hint has to stay open all the way.
fn tab_to_advice(tab: BrowserTab) {
  for _ in 0..20 {
    expect tab.count(css("#hint")) == 1
    if tab.is_focused(css("#advice")) { return }
    tab.press("tab")
  }

  expect tab.is_focused(css("#advice"))
}

test "a hint that's asked for by its key can be taken by keyboard" {
  tab = open_tab("/")
  tab.press("h")
  tab_to_advice(tab)
  tab.press("enter")
  expect link_shown(tab, :ada, :ben) == "ruled_out"
}

test "wherever the focus is or goes, the hint stays, and Tab leads on to its advice" {
  set_time_limit(120s)
  tab = open_tab("/")
  tab.focus(css("#bird-4"))
  for key in each("enter tab", "shift+tab shift+tab", "down").split(' ') { tab.press(key) }
  tab.press("h")
  tab_to_advice(tab)
  tab.press("enter")
  tab.press("h")
  tab_to_advice(tab)
  for _ in 0..20 {
    tab.press("shift+tab")
    expect tab.count(css("#hint")) == 1
  }
}

test "choosing a bird, by a click or an arrow key, closes the hint" {
  tab = open_tab("/")
  tab.focus(css("#bird-0"))
  tab.press("h")
  tab.click(css("#hint li:last-child button"))
  if each(true, false) { tab.click(css("#bird-1")) } else { tab.press_in(css("#bird-0"), "right") }
  expect tab.count(css("#hint")) == 0 and tab.texts(css("#profile h2")) == ["Ben"]
}

// Nothing cuts off the line that's being acted, or the birds that it lights.
fn expect_in_view(tab: BrowserTab, width: Int, height: Int) {
  screen = screen_box(width, height)
  line = tab.bounding_box(css("#hint [aria-current='step']"))
  expect is_within(line, screen, fit: :to_a_pixel)
  expect tab.bounding_boxes(css("#hint ol, .notebook"))
    .all(frame => is_within(line, frame, fit: :to_a_pixel))
  expect tab.bounding_boxes(css(".nest:not(.offstage)"))
    .all(nest => is_within(nest, screen, fit: :to_a_pixel))
}

// Lets the hint play to its end, and returns its lines.
fn watch(tab: BrowserTab, width: Int, height: Int) -> List<Text> {
  lines = tab.texts(css("#hint li"))
  for line in lines {
    expect caption(tab) == [line]
    expect_in_view(tab, width, height)
    wait(if line.starts_with("So ") { 4500ms } else { 2800ms })
  }

  lines
}

test "on a phone, each line of a long story is on the screen with its birds" {
  set_time_limit(120s)
  tab = open_tab("/")
  tab.resize(390, 700)
  tab.click(role(:tab, "Headland"))
  tab.click(css("#border-19-20"))
  tab.click("Act out a hint")
  lines = watch(tab, 390, 700)
  expect lines.size == 13 and lines[11] == "So Finn and Juno elope, and leave Kai and Nia behind."
}

test "on any screen, however it was scrolled, the line that's acted is in view with its birds" {
  set_time_limit(180s)

  // The last is a small phone on its side, where the cards are still under the island.
  (width, height) = each(screens + [(667, 375)])
  tab = open_tab("/")
  tab.set_frame_rate(4)
  tab.resize(width, height)

  // This is the longest story of a wrong couple on any fresh board.
  store_marks(tab, :headland, 230, [:link(Pair(2, 3), :couple)])
  tab.scroll_by(css("#island"), 0.0, 2000.0)
  tab.press("h")
  expect watch(tab, width, height).size == 29
  expect fits_down(tab.bounding_box(css("#advice")), screen_box(width, height))

  for line in [1, 15] {
    tab.click(css("#hint li:nth-child({line}) button"))
    expect_in_view(tab, width, height)
  }

  tab.click("Act out a hint")
  expect_in_view(tab, width, height)
}

fn expect_line_and_island(tab: BrowserTab, width: Int, height: Int) {
  expect_in_view(tab, width, height)
  screen = screen_box(width, height)
  expect is_within(tab.bounding_box(css("#island")), screen, fit: :to_a_pixel)
}

test "on a small phone, a long line shows whole, with the whole island" {
  set_time_limit(120s)
  (width, height) = each((568, 320), (667, 375), (320, 568))
  tab = open_device(true)
  tab.resize(width, height)
  store_marks(tab, :headland, 353, [:link(Pair(10, 14), :ruled_out)])
  tab.click("Act out a hint")
  tab.click(css("#line-10 button"))
  expect caption(tab)[0].starts_with("Gus has to rank the Sky Call 1st")
  expect caption(tab)[0].ends_with("or Cleo’s glance at Gus wouldn’t fit.")
  expect_line_and_island(tab, width, height)
}

// The smallest screen of each layout, and the shortest that has the cards beside the island.
const tight_screens: List<(Int, Int)> = [(568, 320), (320, 568), (480, 480), (832, 320)]

test "on any tight screen, every line shows whole with the island, even after the screen turns" {
  set_time_limit(180s)

  // Each story has one of the longest lines on its shore. A cross has the widest button.
  (shore, number, mark) = each(
    (Shore.sandbar, 353, Move.guess(7, 0, :sky_call)),
    (:dunes, 249, :link(Pair(0, 1), :couple)),
    (:lagoon, 178, :guess(15, 0, :strut)),
    (:headland, 353, :link(Pair(10, 14), :ruled_out)),
  )

  tab = open_device(each(true, false))
  tab.set_frame_rate(4)
  store_marks(tab, shore, number, [mark])
  for (width, height) in tight_screens {
    tab.resize(width, height)
    tab.press("h")
    for line in tab.texts(css("#hint li")) {
      expect caption(tab) == [line]
      expect_line_and_island(tab, width, height)
      wait(if line.starts_with("So ") { 4500ms } else { 2800ms })
    }
  }

  tab.click(tab.texts(css("#hint li")).max_by(line => line.size) else "")
  for (width, height) in tight_screens {
    tab.resize(width, height)
    expect_line_and_island(tab, width, height)
  }
}

// A page test sees each animation at its end.
test "the lovers fly off the island, or with reduced motion stay where they meet" {
  is_reduced = each(false, true)
  tab = open_tab("/")
  tab.set_reduced_motion(is_reduced)
  tab.press("h")
  tab.click("So Ben and Cleo elope, and leave Ada and Eli behind.")
  wait(5s)
  (island, tryst) = (tab.bounding_box(css("#island")), tab.bounding_box(css("#border-1-2")))
  lovers = tab.bounding_box(css(".lovers"))
  expect lovers.overlaps(tryst) == is_reduced and lovers.overlaps(island) == is_reduced
}
