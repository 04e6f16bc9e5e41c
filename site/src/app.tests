import json
import test_tabs { BoundingBox, BrowserTab, css, open_tab, role }
import ./colony { Pair }
import ./game { Move }
import ./logbook { Logbook, Visit }
import ./shore { Shore }
import ./playing { click_between, nest_of, ranking_shown, troubles }
import ./screens { fits_across, open_device, screen_box, screens }
import ./storing { store_marks, store_text }

with test_tabs

test "each bird stands on the grid with its name, its dance and what's known of its ranking" {
  tab = open_tab("/")
  expect tab.texts(css(".name")) == ["Ada", "Ben", "Cleo", "Dot", "Eli", "Finn", "Gus", "Hana"]
  expect tab.attribute(css(nest_of(:eli)), "transform") == "translate(370.0 268.6)"
  expect tab.attribute(css("{nest_of(:eli)} .own-dance .token"), "data-dance") == "Strut"
  expect tab.count(css("{nest_of(:eli)} .pose-strut")) == 1
  expect ranking_shown(tab, :ada) == ["Sky Call", "Strut", "Bow", "Wing Fan"]
  expect ranking_shown(tab, :eli) == ["?", "Wing Fan", "?", "Strut"]
}

test "the rules are on the first screen, and in a dialog afterward" {
  tab = open_tab("/")
  expect tab.count(css("#guide .rule")) == 4
  expect tab.has_text(css("#guide"), "Not every glance is shown.")
  tab.click(css(nest_of(:ada)))
  expect tab.count(css(".rule")) == 0
  tab.click("How to play")
  for topic in ["Nudges.", "Stars.", "Show a nudge"] { expect tab.has_text(css("dialog"), topic) }
  expect tab.count(css("dialog .rule")) == 4
  tab.press("escape")
  expect tab.count(css("dialog")) == 0
}

test "on a phone, every nest and card of the largest colony is within the screen" {
  tab = open_tab("/")
  tab.resize(360, 740)
  tab.click(role(:tab, "Headland"))
  tab.click(css("#bird-10"))
  for part in ["#nest-4", "#nest-8", "#profile", ".toolbar", "[role='tablist']"] {
    expect fits_across(tab.bounding_box(css(part)), screen_box(360, 740))
  }
}

// Saves this many wins and stars on each shore, and opens the last colony.
fn store_wins(tab: BrowserTab, wins: Int) {
  var visits = Shore.all.flat_map(shore => {
    List.filled_by(wins, i => Visit { shore, number: i + 1, star: :earned, is_won: true })
  })

  visits.push(Visit { shore: :headland, number: 999 })
  store_text(tab, json.encode(Logbook { visits }))
}

test "on a phone, the island still fits once there are wins on every shore" {
  tab = open_tab("/")
  tab.resize(360, 740)
  store_wins(tab, 12)
  expect fits_across(tab.bounding_box(css("#nest-8")), screen_box(360, 740))
}

test "on any screen, with any number of wins, nothing is cut off at the sides" {
  set_time_limit(120s)
  tab = open_device(each(false, true))
  store_wins(tab, each(0, 1, 998))
  tab.click(css("#bird-10"))

  // The last two are the narrowest screens that get each roomier style of tab.
  for (width, height) in screens + [(416, 800), (736, 800)] {
    tab.resize(width, height)
    for box in tab.bounding_boxes(css("h1, button, .nest, .leaf")) {
      expect fits_across(box, screen_box(width, height))
    }

    expect not tab.overflows_horizontally(css("[role='tablist'], [role='tab'], .leaf"))
  }
}

// Pairs all the birds of the Headland's first colony, very badly.
fn store_a_muddle(tab: BrowserTab) {
  couples = [
    (0, 1), (2, 6), (3, 8), (4, 5), (7, 11), (9, 10), (12, 17), (13, 18), (14, 19), (15, 16),
    (20, 21),
  ]

  store_marks(tab, :headland, 1, couples.map(((a, b)) => Move.link(Pair(a, b), :couple)))
  expect troubles(tab).size == 7
}

test "a long list of troubles doesn't cover a hint's advice" {
  tab = open_tab("/")
  tab.resize(1366, 650)
  store_a_muddle(tab)
  tab.press("h")
  tab.focus(css("#advice"))
  expect not tab.bounding_box(css("#troubles")).overlaps(tab.bounding_box(css("#advice")))
}

test "on any screen, no card or list covers another, or the island" {
  set_time_limit(120s)
  tab = open_tab("/")
  store_a_muddle(tab)
  if each(none, some(css("#bird-10")), some("Act out a hint")) is some(target) { tab.click(target) }
  for (width, height) in screens {
    tab.resize(width, height)

    // Beside the island, the cards scroll to a hint's line, so they're measured from where they
    // start.
    cards = tab.bounding_boxes(css(".notebook > *"))
    scrolled = if width >= 832 { tab.bounding_box(css(".notebook")).y - cards[0].y } else { 0.0 }
    boxes = tab.bounding_boxes(css(".masthead, #island"))
      + cards.map(card => BoundingBox { ..card, y: card.y + scrolled })
    for at, box in boxes { expect not boxes[..at].any(other => other.overlaps(box)) }
  }
}

test "a key after a click between two birds rings nothing, and Tab goes straight to a bird" {
  tab = open_tab("/")
  tab.focus("How to play")
  tab.press("tab")
  expect tab.count(css("#bird-0:focus-visible")) == 1
  click_between(tab, :ada, :ben)
  tab.press("x")
  expect tab.attribute("Rule out", "aria-pressed") == "true"
  expect tab.count(css(":focus-visible")) == 0
}

test "random clicks and keys break nothing" {
  set_time_limit(180s)
  open_tab("/").run_random_steps(60)
}
