// The words that show when the pointer rests on an eye or a flag.
import test_tabs { BrowserTab, css, open_tab, role, wait }
import ./colony { Pair }
import ./game { Game }
import ./generate
import ./layout
import ./rules
import ./shore { Shore }
import ./words
import ./playing { click_between, click_place, tally }
import ./screens { is_within, screen_box }
import ./storing { store_marks }

with test_tabs

// Points at the eye or the flag between two birds, whose rankings and badges have to stay in sight.
fn expect_words(tab: BrowserTab, pair: Pair, sentence: Str) {
  tab.hover(css("#border-{pair.low}-{pair.high} :is(.glance, .elopement)"))
  wait(1s)
  expect tab.texts(role(:tooltip)) == [sentence]
  tip = tab.bounding_box(role(:tooltip))
  clues = css(":is(#nest-{pair.low}, #nest-{pair.high}) :is(.slate, [data-place], .own-dance)")
  expect not tab.bounding_boxes(clues).any(clue => clue.overlaps(tip))
}

test "an eye's words and a flag's leave the clues in sight, and the next click fills a blank" {
  tab = open_tab("/")
  tab.resize(1280, 800)
  expect_words(tab, Pair(3, 4), "Dot would rather have Eli, who is happier elsewhere.")
  click_place(tab, :dot, 3)
  expect tally(tab)[1] == "1 of 6"
  tab.click("Start over")
  click_between(tab, :ada, :ben)
  click_between(tab, :cleo, :eli)
  expect_words(tab, Pair(1, 2), "Ben and Cleo would elope.")
}

test "on any shore and screen, all such words can be read, hide no clue and let the pointer through" {
  set_time_limit(180s)
  (shore, (width, height)) = (each(Shore.all), each((1280, 800), (320, 568), (568, 320)))
  puzzle = generate.puzzle(shore, 1)

  // Each bird in turn takes its first single neighbor, and with no blanks some are seen to elope.
  var current = Game(puzzle.start)
  for pair in puzzle.answer.neighbor_pairs() {
    if [pair.low, pair.high].all(bird => current.position.flock.partners[bird] is none) {
      current.play(:link(pair, :couple))
    }
  }

  for id, bird in puzzle.answer.birds {
    for place, dance in bird.ranking.places { current.play(:guess(id, place, dance)) }
  }

  flags = rules.elopements(current.position.flock)
  eyes = puzzle.start.glances.filter(it => not flags.has(it.pair()))
  expect not flags.is_empty() and not eyes.is_empty()
  tab = open_tab("/")
  tab.set_frame_rate(4)
  tab.resize(width, height)
  store_marks(tab, shore, 1, current.marks())
  signs = flags.map(it => (it, words.elopement(it))) + eyes.map(it => (it.pair(), words.glance(it)))
  for (pair, sentence) in signs {
    expect_words(tab, pair, sentence)
    (tip, island) = (tab.bounding_box(role(:tooltip)), tab.bounding_box(css("#island")))
    expect is_within(tip, screen_box(width, height))

    // This step fails if the words are in the pointer's way.
    (extent, middle) = (layout.extent(puzzle.answer), tip.y + tip.height / 2.0 - island.y)
    scale = extent.x / island.width
    if 0.0 < middle < island.height {
      tab.point_at(css("#island"), (tip.x + tip.width / 2.0 - island.x) * scale, middle * scale)
    }
  }
}
