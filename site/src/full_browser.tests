// What becomes of each tab's progress when the browser is full for a while.
import json
import random
import test_tabs { BrowserTab, css, open_tab }
import ./backup
import ./game { Move }
import ./generate
import ./logbook { Logbook, Star, Visit }
import ./playing { click_between, colony_shown, hearts, link_shown, settle_unaided, star, tally }
import ./storing {
  choose_file, download_file, offer, open_save, says_unsaved, store_text, stored, unread,
}

with test_tabs

test "a tab whose save has failed shows another's move, and goes on saving" {
  set_time_limit(120s)
  (first, second) = (open_tab("/"), open_tab("/"))
  click_between(first, :ada, :dot)
  first.set_storage_full(true)
  click_between(first, :ben, :cleo)
  expect says_unsaved(first)
  first.set_storage_full(false)
  first.click("Dismiss")
  click_between(second, :eli, :hana)
  expect link_shown(first, :eli, :hana) == "couple" and first.is_disabled("Undo")
  settle_unaided(first)
  first.click("Next colony")
  click_between(first, :ada, :ben)
  for tab in [first, second] {
    tab.reload()
    expect hearts(tab) == ["♥1 ★1"] and tab.is_visible("Colony 2")
    expect link_shown(tab, :ada, :ben) == "couple" and tally(tab)[0] == "1 of 4"
  }
}

test "its file and its next move keep the hearts and stars of both tabs" {
  set_time_limit(120s)
  (first, second) = (open_tab("/"), open_tab("/"))
  click_between(first, :ada, :dot)
  first.set_storage_full(true)
  settle_unaided(first)
  first.set_storage_full(false)
  second.click("Next colony")
  settle_unaided(second)
  elsewhere = open_tab("/", browser: "new")
  choose_file(elsewhere, download_file(first))
  expect offer(elsewhere) == ["This file holds ♥2 ★2"]
  first.click("Next colony")
  expect first.is_visible("Colony 3")
  click_between(first, :ada, :ben)
  for tab in [first, second] {
    tab.reload()
    expect hearts(tab) == ["♥2 ★2"]
  }
}

test "a move that couldn't be saved is saved with the next, and is still a step to undo" {
  tab = open_tab("/")
  click_between(tab, :ada, :dot)
  tab.set_storage_full(true)
  click_between(tab, :ben, :cleo)
  expect says_unsaved(tab)
  tab.set_storage_full(false)
  click_between(tab, :eli, :hana)
  expect tally(tab)[0] == "3 of 4" and not says_unsaved(tab)
  for button in ["Undo", "Undo", "Redo"] { tab.click(button) }
  tab.reload()
  expect link_shown(tab, :ada, :dot) == "couple" and link_shown(tab, :ben, :cleo) == "couple"
  expect tally(tab)[0] == "2 of 4"
}

test "help that couldn't be saved outlasts another tab's move, and is saved with this tab's next" {
  set_time_limit(120s)
  (first, second) = (open_tab("/"), open_tab("/"))
  click_between(first, :ada, :dot)
  first.set_storage_full(true)
  first.click("Nudge me")
  expect star(first) == "gone" and star(second) == "still to be had"
  expect first.count(css("#nudge")) == 1
  first.set_storage_full(false)
  click_between(second, :ben, :cleo)
  expect tally(first)[0] == "2 of 4" and first.count(css("#nudge")) == 0 and star(first) == "gone"
  click_between(first, :eli, :hana)
  expect star(second) == "gone"
  settle_unaided(second)
  for tab in [first, second] {
    tab.reload()
    expect hearts(tab) == ["♥1"]
  }
}

test "a win that couldn't be saved outlasts a save that can't be read at all" {
  set_time_limit(120s)
  tab = open_tab("/")
  click_between(tab, :ada, :dot)
  tab.set_storage_full(true)
  settle_unaided(tab)
  tab.set_storage_full(false)
  store_text(tab, "[squawk")
  expect tab.count(css("#damage")) == 1 and hearts(tab) == ["♥1 ★1"]
  expect tab.is_visible("Colony 1") and tally(tab) == ["0 of 4", "0 of 6"]
  click_between(tab, :ada, :dot)
  tab.reload()
  expect link_shown(tab, :ada, :dot) == "couple" and hearts(tab) == ["♥1 ★1"]
  expect tab.count(css("#damage")) == 0 and unread(tab) == "[squawk"
}

// In the model, the Sandbar's first few colonies are each one couple short of being settled.
const colonies = 4

data Standing { is_paired: Bool = false, is_won: Bool = false, star: Star = :to_be_had }
data Record { open: Int = 1, standings: List<Standing> = List.filled(colonies, Standing {}) }

fn nearly_settled(number: Int) -> Visit {
  puzzle = generate.puzzle(:sandbar, number)
  var marks = puzzle.answer.couples()[1..].map(pair => Move.link(pair, :couple))
  for id, bird in puzzle.answer.birds {
    for place, dance in bird.ranking.places {
      if puzzle.start.flock.birds[id].ranking.places[place] is none {
        marks.push(:guess(id, place, dance))
      }
    }
  }

  Visit { shore: :sandbar, number, star: :to_be_had, marks }
}

fn last_border(number: Int) -> Text {
  pair = generate.puzzle(:sandbar, number).answer.couples()[0]
  css("#border-{pair.low}-{pair.high}")
}

// The save's open colony and marks, with the hearts, stars and help of both.
fn Record.catch_up(edit self, saved: Record) {
  @open = saved.open
  for at, theirs in saved.standings {
    edit own = @standings[at]
    own.is_paired = theirs.is_paired
    if theirs.is_won { own.is_won = true }
    if theirs.star == :earned or own.star == :to_be_had { own.star = theirs.star }
  }
}

fn record_in(book: Logbook) -> Record {
  var record = Record { open: book.current().number }
  for visit in book.visits {
    is_paired = visit.marks.size > nearly_settled(visit.number).marks.size
    record.standings[visit.number - 1] = Standing {
      is_paired,
      is_won: visit.is_won,
      star: visit.star,
    }
  }

  record
}

fn expect_shown(tab: BrowserTab, record: Record) {
  standing = record.standings[record.open - 1]
  wins = record.standings.count(it => it.is_won)
  stars = record.standings.count(it => it.star == :earned)
  expect colony_shown(tab) == record.open
  expect (tab.attribute(last_border(record.open), "data-link") == "couple") == standing.is_paired
  expect star(tab).trim_prefix("still ").replace(" ", "_") == standing.star.name
  expect hearts(tab).join("")
    == if stars > 0 { "♥{wins} ★{stars}" } else if wins > 0 { "♥{wins}" } else { "" }
}

type Deed = move | nudge | other_colony | save_file | reload

const deeds: List<Deed> = [
  :move, :move, :move, :nudge, :other_colony, :other_colony, :save_file, :reload,
]

test "however two tabs play while room comes and goes, the tabs, the save and a file are right" {
  set_time_limit(180s)
  var rng = random.new(each(0..4)), saved = Record {}, shown = [Record {}, Record {}]
  visits = List.filled_by(colonies, at => nearly_settled(colonies - at))
  tabs = [open_save(json.encode(Logbook { visits })), open_tab("/")]
  for step in 0..36 {
    is_full = step % 6 < 3
    tabs[0].set_storage_full(is_full)
    actor = rng.below(2)
    (tab, before, open) = (tabs[actor], stored(tabs[actor]), shown[actor].open)
    edit standing = shown[actor].standings[open - 1]
    var has_played = true
    match deeds[rng.below(deeds.size)] {
      :move => {
        tab.click(last_border(open))
        standing.is_paired = not standing.is_paired
        standing.is_won = true
        if standing.star == :to_be_had { standing.star = :earned }
      }
      :nudge => {
        tab.press("n")
        has_played = standing.star == :to_be_had
        if has_played { standing.star = :gone }
      }
      :other_colony => {
        goes_on = open == 1 or (open < colonies and rng.below(3) > 0)
        tab.click(if goes_on { "Next colony" } else { "Previous colony" })
        shown[actor].open = if goes_on { open + 1 } else { open - 1 }
      }
      :save_file => {
        expect backup.read(download_file(tab)).map(record_in) == shown[actor]
        has_played = false
      }
      :reload => {
        tab.reload()
        shown[actor] = saved
        has_played = false
      }
    }

    if has_played and not is_full {
      saved = shown[actor]
      expect not says_unsaved(tab)
    }

    if stored(tab) != before { shown[1 - actor].catch_up(saved) }
    expect record_in(json.decode<Logbook>(stored(tab) else "")) == saved
    for at, other in tabs { expect_shown(other, shown[at]) }
  }
}

// A frozen tab hears of no save. One that lacks a heart may have been damaged, or cleared.
test "a tab that slept through any save still puts its own heart and star in a file and a move" {
  set_time_limit(120s)
  (has_failed, is_other_won) = each((true, true), (false, true), (false, false))
  tab = open_save(json.encode(Logbook { visits: [nearly_settled(1)] }))
  tab.set_storage_full(has_failed)
  tab.click(last_border(1))
  tab.set_storage_full(false)
  other = Logbook { visits: [Visit { shore: :sandbar, number: 2, star: :earned, is_won: true }] }
  text = if is_other_won { some(json.encode(other)) } else { none }
  store_text(tab, text, is_heard: false)
  kept = if each(true, false) {
    backup.read(download_file(tab)) else Logbook {}
  } else {
    tab.click(last_border(1))
    json.decode<Logbook>(stored(tab) else "")
  }

  count = if is_other_won { 2 } else { 1 }
  expect kept.win_count(:sandbar) == count and kept.star_count(:sandbar) == count
  expect hearts(tab) == ["♥{count} ★{count}"]
}
