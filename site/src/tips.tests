// The words that show when the pointer rests on an eye or a flag.
import test_tabs { BrowserTab, css, open_tab, role, wait }
import ./colony { Pair }
import ./playing { click_between, click_place, tally }

with test_tabs

// Points at the eye or the flag between two birds, whose rankings and badges have to stay in sight.
fn expect_words(tab: BrowserTab, pair: Pair, words: Str) {
  tab.hover(css("#border-{pair.low}-{pair.high} :is(.eye circle, .alarm)"))
  wait(1s)
  expect tab.texts(role(:tooltip)) == [words]
  tip = tab.bounding_box(role(:tooltip))
  clues = css(":is(#nest-{pair.low}, #nest-{pair.high}) :is(.slate, [data-place], .own-dance)")
  expect not tab.bounding_boxes(clues).any(clue => clue.overlaps(tip))
}

test "an eye's words and a flag's leave the clues in sight, and the next click fills a blank" {
  tab = open_tab("/")
  tab.resize(1280, 800)
  expect_words(tab, Pair(3, 4), "Dot would rather have Eli, who is happier elsewhere.")
  click_place(tab, :dot, 3)
  expect tally(tab)[1] == "1 of 6"
  tab.click("Start over")
  click_between(tab, :ada, :ben)
  click_between(tab, :cleo, :eli)
  expect_words(tab, Pair(1, 2), "Ben and Cleo would elope.")
}
