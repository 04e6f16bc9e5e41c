// Nudges on the page. nudges.tests has what they say of other boards.
import test_tabs { BrowserTab, css, open_tab, role }
import ./playing {
  click_between, click_place, fill_ranking, link_shown, nest_of, pair_everyone, ranking_shown,
  tally, winning_marks,
}
import ./screens { fits_down, open_device, screen_box, screens }
import ./storing { store_marks, store_text }

with test_tabs

// The nudge's line, and then the birds that are lit.
fn shown(tab: BrowserTab) -> List<Text> {
  tab.texts(css("#nudge")) + tab.texts(css(".nest:has(.spotlight) .name"))
}

fn nudged(tab: BrowserTab) -> List<Text> {
  tab.press("n")
  shown(tab)
}

test "a first nudge counts the wrong marks, and the next ones light the bird that a hint is about" {
  tab = open_tab("/")
  expect nudged(tab) == ["No mark is wrong."]
  expect nudged(tab) == ["Look at Ada: a neighbor can be ruled out.", "Ada"]
  expect tab.texts(role(:status)).has("Look at Ada: a neighbor can be ruled out.")
  tab.right_click(css("#border-0-1"))
  expect shown(tab) == []
  expect nudged(tab) == ["No mark is wrong."]
  expect nudged(tab) == ["Look at Ada: its partner can be found.", "Ada"]
  pair_everyone(tab)
  tab.click("Nudge me")
  tab.click("Nudge me")
  expect shown(tab) == ["Look at Dot: a blank in its ranking can be filled in.", "Dot"]
}

test "nudges point to the mistake that the hint erases, and neither is a step to undo" {
  tab = open_tab("/")
  click_between(tab, :ada, :ben)
  click_between(tab, :eli, :hana)
  tab.right_click(css("#border-5-6"))
  fill_ranking(tab, :dot, ["Sky Call 2nd"])
  expect nudged(tab) == ["3 marks are wrong."]
  for _ in 0..2 {
    expect nudged(tab) == ["Look at Ada: there’s a mistake to fix there.", "Ada"]
  }

  tab.press("h")
  expect shown(tab) == [] and tab.is_visible("Part Ada and Ben")
  tab.click("Close")
  tab.click("Undo")
  expect ranking_shown(tab, :dot) == ["Strut", "?", "Bow", "?"]
  expect tally(tab) == ["2 of 4", "0 of 6"] and link_shown(tab, :finn, :gus) == "ruled_out"
  expect nudged(tab) == ["2 marks are wrong."] and tab.is_enabled("Redo")
}

test "a nudge takes a hint's place, and stays while the island is played and no mark changes" {
  tab = open_tab("/")
  tab.press("h")
  expect nudged(tab) == ["No mark is wrong."]
  tab.click(css(nest_of(:gus)))
  tab.press("x")
  lit = nudged(tab)
  click_place(tab, :ben, 0)
  expect shown(tab) == lit and lit[1] == "Ada" and tab.texts(css("#profile h2")) == ["Ben"]
  expect tab.count(css("#hint, .offstage, .curtain")) == 0
}

type Closer = escape | hint | undo | start_over | other_colony | other_tab

test "after a nudge has been closed, the next is a first one" {
  set_time_limit(120s)
  tab = open_tab("/")
  click_between(tab, :ada, :dot)
  _ = nudged(tab)
  expect nudged(tab).size == 2
  match each(Closer.all) {
    :escape => tab.press("escape")
    :hint => tab.click("Act out a hint")
    :undo => tab.click("Undo")
    :start_over => tab.click("Start over")
    :other_colony => tab.click("Next colony")
    :other_tab => click_between(open_tab("/"), :ben, :cleo)
  }

  expect shown(tab) == []
  expect nudged(tab) == ["No mark is wrong."]
}

test "holding the key down is one press" {
  tab = open_tab("/")
  tab.key_down("n")
  tab.key_repeat("n")
  expect shown(tab) == ["No mark is wrong."]
}

test "a settled colony has no nudge" {
  tab = open_tab("/")
  expect tab.is_visible("Nudge me")
  store_marks(tab, :sandbar, 1, winning_marks)
  expect nudged(tab) == [] and not tab.is_visible("Nudge me")
}

test "on any screen, however it was scrolled, the nudge and the island are in view together" {
  set_time_limit(120s)

  tab = open_device(each(false, true))

  // A damaged save puts one more card under the island.
  if each(false, true) { store_text(tab, "[squawk") }
  tab.click(css(nest_of(:eli)))
  for (width, height) in screens + [(390, 700)] {
    tab.resize(width, height)
    for scroll in [2000.0, -2000.0] {
      tab.scroll_by(css("#island"), 0.0, scroll)
      tab.press("n")
      for box in [tab.bounding_box(css("#nudge"))] + tab.bounding_boxes(css(".nest")) {
        expect fits_down(box, screen_box(width, height), fit: :to_a_pixel)
      }
    }
  }
}
