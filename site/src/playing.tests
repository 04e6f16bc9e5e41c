// Helpers for the page tests. They play the first colony on the Sandbar, whose birds have these
// dances and rankings. C is Sky Call, and Dot glances at Ben and at Eli.
//
//     Ada C:CSBW     Ben W:WSCB     Cleo W:CWBS
//            Dot C:S?B?     Eli S:?W?S
//     Finn S:BSCW    Gus B:?SC?     Hana B:BSWC
import test_tabs { BrowserTab, css }
import ./colony { Pair }
import ./game { Move }
import ./generate
import ./words { ordinal }

pub type Who = ada | ben | cleo | dot | eli | finn | gus | hana

pub fn nest_of(bird: Who) -> Text { "#nest-{Int(bird)}" }

pub fn ranking_shown(tab: BrowserTab, bird: Who) -> List<Text> {
  List.filled_by(4, place => {
    tab.attribute(css("{nest_of(bird)} [data-place='{place}'] .token"), "data-dance") else "missing"
  })
}

pub fn border_of(a: Who, b: Who) -> Text { "#border-{min(Int(a), Int(b))}-{max(Int(a), Int(b))}" }

pub fn click_between(tab: BrowserTab, a: Who, b: Who) { tab.click(css(border_of(a, b))) }

pub fn link_shown(tab: BrowserTab, a: Who, b: Who) -> Text? {
  tab.attribute(css(border_of(a, b)), "data-link")
}

pub fn click_place(tab: BrowserTab, bird: Who, place: Int) {
  tab.click(css("{nest_of(bird)} [data-place='{place}']"))
}

// The couples, and then the blanks that are filled.
pub fn tally(tab: BrowserTab) -> List<Text> { tab.texts(css(".tally dd")) }

pub fn troubles(tab: BrowserTab) -> List<Text> { tab.texts(css("#troubles li")) }

pub fn pair_everyone(tab: BrowserTab) {
  click_between(tab, :ada, :dot)
  click_between(tab, :ben, :cleo)
  click_between(tab, :eli, :hana)
  click_between(tab, :finn, :gus)
}

// Opens the bird's card, and presses these buttons there, such as "Bow 1st".
pub fn fill_ranking(tab: BrowserTab, bird: Who, choices: [Str]) {
  tab.click(css(nest_of(bird)))
  for choice in choices { tab.click(choice) }
}

pub const winning_marks: List<Move> = [
  :link(Pair(0, 3), :couple),
  :link(Pair(1, 2), :couple),
  :link(Pair(4, 7), :couple),
  :link(Pair(5, 6), :couple),
  :guess(3, 1, :wing_fan),
  :guess(3, 3, :sky_call),
  :guess(4, 0, :bow),
  :guess(4, 2, :sky_call),
  :guess(6, 0, :wing_fan),
  :guess(6, 3, :bow),
]

// The count of wins, and of any stars, on each shore that has any.
pub fn hearts(tab: BrowserTab) -> List<Text> {
  tab.texts(css(".settled")).map(count => count.trim_suffix(" settled"))
}

pub fn settle_by_hints(tab: BrowserTab) {
  while tab.count(css("#victory")) == 0 {
    tab.press("h")
    tab.click(css("#advice"))
  }
}

pub fn star(tab: BrowserTab) -> Text {
  tab.texts(css("#star"))[0].trim_prefix("This colony’s star is ").trim_suffix(".")
}

pub fn colony_shown(tab: BrowserTab) -> Int {
  tab.texts(css("#colony-number"))[0].trim_prefix("Colony ").to_int() else panic("it's a number")
}

// Makes whichever of the answer's marks the Sandbar's open colony lacks.
pub fn settle_unaided(tab: BrowserTab) {
  puzzle = generate.puzzle(:sandbar, colony_shown(tab))
  for pair in puzzle.answer.couples() {
    border = css("#border-{pair.low}-{pair.high}")
    while tab.attribute(border, "data-link") != "couple" { tab.click(border) }
  }

  for id, bird in puzzle.start.flock.birds {
    if bird.ranking.is_complete() or tab.count(css("#victory")) > 0 { continue }
    tab.click(css("#bird-{id}"))
    for place, dance in puzzle.answer.birds[id].ranking.places {
      choice = "{dance?.label else ""} {ordinal(place)}"
      if bird.ranking.places[place] is none { tab.click(choice) }
    }
  }

  expect tab.is_visible("The colony is settled")
}
