import math { tau }
import random
import test_tabs { BoundingBox, BrowserTab, css, open_tab }
import ./generate
import ./marking
import ./shore { Shore }
import ./playing {
  border_of, click_between, click_place, link_shown, nest_of, ranking_shown, tally, troubles,
}
import ./storing { store_marks }

with test_tabs

test "a click between neighbors pairs them, and another parts them" {
  tab = open_tab("/")
  click_between(tab, :ada, :dot)
  expect tally(tab) == ["1 of 4", "0 of 6"]
  expect tab.attribute(css(".shared-nest"), "transform") == "translate(170.0 199.3) rotate(60)"
  expect tab.count(css("{nest_of(:ada)} [data-place='0'] .partners-dance")) == 1
  expect tab.count(css(".partners-dance")) == 1
  expect tab.texts(css(".nest:has(.left) .name")) == ["Dot"]
  click_between(tab, :ada, :dot)
  expect tally(tab) == ["0 of 4", "0 of 6"] and tab.count(css(".shared-nest")) == 0
}

test "a new couple leaves both former partners single" {
  tab = open_tab("/")
  click_between(tab, :finn, :gus)
  click_between(tab, :eli, :hana)
  click_between(tab, :gus, :hana)
  expect tab.count(css(".heart")) == 1 and link_shown(tab, :gus, :hana) == "couple"
}

test "a right click rules a couple out, and a click takes the cross away" {
  tab = open_tab("/")
  tab.right_click(css(border_of(:ada, :ben)))
  expect tab.count(css("{border_of(:ada, :ben)} .cross")) == 1
  click_between(tab, :ada, :ben)
  expect link_shown(tab, :ada, :ben) == "open"
}

test "clicks go round a blank, and leave a given place alone" {
  tab = open_tab("/")
  click_place(tab, :eli, 0)
  expect ranking_shown(tab, :eli) == ["Sky Call", "Wing Fan", "?", "Strut"]
  click_place(tab, :eli, 0)
  click_place(tab, :eli, 1)
  expect ranking_shown(tab, :eli) == ["Bow", "Wing Fan", "?", "Strut"]
  expect tally(tab) == ["0 of 4", "1 of 6"] and tab.count(css("#island .guess")) == 1
  click_place(tab, :eli, 0)
  expect ranking_shown(tab, :eli) == ["?", "Wing Fan", "?", "Strut"]
}

test "two birds are flagged only once the rankings show that both are tempted" {
  tab = open_tab("/")

  // Finn puts Gus's Bow first. Whether Gus would leave Hana's Bow for Finn's Strut is hidden.
  click_between(tab, :dot, :finn)
  click_between(tab, :gus, :hana)
  expect tab.count(css("#island .elopement")) == 0
  click_place(tab, :gus, 0)
  expect ranking_shown(tab, :gus)[0] == "Bow" and tab.count(css("#island .elopement")) == 0
  click_place(tab, :gus, 0)
  expect tab.count(css("#island .elopement")) == 1
  expect tab.count(css("{border_of(:finn, :gus)} .elopement")) == 1
  expect troubles(tab)[0] == "Finn and Gus would elope."
}

test "a glance points at the admired bird, and shows whether it fits" {
  tab = open_tab("/")
  expect tab.attribute(css("{border_of(:dot, :ben)} .pointer"), "transform") == "rotate(-60)"
  expect tab.attribute(css("{border_of(:dot, :ben)} :has(> .glance)"), "data-tip")
    == "Dot would rather have Ben, who is happier elsewhere."
  expect troubles(tab) == []

  // Ada dances as Dot does, so Ben can't be happier with Ada.
  click_between(tab, :ada, :ben)
  expect troubles(tab) == ["Dot’s glance at Ben doesn’t fit."]
  expect tab.count(css(".glance.broken")) == 1
  click_between(tab, :ada, :dot)
  click_between(tab, :ben, :cleo)
  expect troubles(tab) == [] and tab.count(css(".glance.met")) == 0
  click_place(tab, :dot, 3)
  expect tab.count(css("{border_of(:dot, :ben)} .glance.met")) == 1
}

test "whichever way an eye points, its tip is clear of every ranking" {
  set_time_limit(120s)
  tab = open_tab("/")
  var bearings = Set<Int>()
  for shore in Shore.all {
    number = Int(shore) + 1
    store_marks(tab, shore, number, [])
    start = generate.puzzle(shore, number).start
    slates = tab.bounding_boxes(css(".slate"))
    unit = slates[0].width / 122.0
    for glance in start.glances {
      bearing = layout.bearing(start.flock, glance.admirer, glance.admired)
      bearings.add(bearing.to_int_clamped(-180, 180))

      // The box of a shape that's been turned is too large, so this goes from the eye's middle.
      eye = tab.bounding_box(css("#border-{glance.pair().low}-{glance.pair().high} .white"))
      tip = BoundingBox {
        x: eye.x + eye.width / 2.0 + (29.0 * (bearing * tau / 360.0).cos() - 1.0) * unit,
        y: eye.y + eye.height / 2.0 + (29.0 * (bearing * tau / 360.0).sin() - 1.0) * unit,
        width: 2.0 * unit,
        height: 2.0 * unit,
      }

      expect not slates.any(slate => slate.overlaps(tip))
    }
  }

  expect bearings.size == 6
}

test "a click on a glance explains it, and pairs nobody" {
  tab = open_tab("/")
  click_between(tab, :dot, :ben)
  expect tab.texts(css("#profile h2")) == ["Dot"] and tally(tab)[0] == "0 of 4"
}

test "a cross shows beside an eye, and a click takes it away before the eye explains itself" {
  tab = open_tab("/")
  border = border_of(:dot, :eli)
  tab.right_click(css(border))
  expect tab.count(css("{border} .cross")) == 1 and tab.count(css("{border} .glance")) == 1
  tab.click("Nudge me")
  expect tab.texts(css("#nudge")) == ["No mark is wrong."]
  click_between(tab, :dot, :eli)
  expect tab.count(css(".cross, #nudge, #profile")) == 0
  click_between(tab, :dot, :eli)
  expect tab.texts(css("#profile h2")) == ["Dot"] and tab.is_disabled("Start over")
}

test "a cross shows between two birds that would elope" {
  tab = open_tab("/")
  tab.right_click(css(border_of(:ben, :cleo)))
  click_between(tab, :ada, :ben)
  click_between(tab, :cleo, :eli)
  expect tab.count(css("{border_of(:ben, :cleo)} .elopement")) == 1
  expect tab.count(css("{border_of(:ben, :cleo)} .cross")) == 1
}

// Expects the selector to find something on each of these borders, and nowhere else.
fn expect_drawn(tab: BrowserTab, selector: Str, pairs: [Pair]) {
  on_borders = pairs.map(pair => "#border-{pair.low}-{pair.high} {selector}")
  if not pairs.is_empty() { expect tab.count(css(on_borders.join(", "))) == pairs.size }
  expect tab.count(css(".border {selector}")) == pairs.size
}

test "the island shows every mark, every elopement and nothing more" {
  set_time_limit(120s)
  shore = each(Shore.all)
  tab = open_tab("/")
  puzzle = generate.puzzle(shore, 1)
  var rng = random.new(Int(shore))
  for _ in 0..12 {
    current = marking.half_played(edit rng, puzzle, rng.below(30), rng.below(60))
    flock = current.position.flock
    store_marks(tab, shore, 1, current.marks())
    expect_drawn(tab, ".cross", current.position.ruled_out)
    expect_drawn(tab, ".elopement", rules.elopements(flock))
    expect tab.count(css(".shared-nest")) == flock.couples().size
    expect tab.count(css("#island .guess")) == current.marks().count(it => it is :guess(_, _, _))
  }
}
