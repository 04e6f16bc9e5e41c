// Helpers for the page tests: the browser's save, and progress files.
import json
import test_tabs { BrowserTab, css, open_blank_tab }
import ./backup
import ./game { Move }
import ./generate
import ./logbook { Logbook, Number, Visit }
import ./shore { Shore }

// Players' saves are under this key, so the tests spell it out and don't take it from the page.
pub const save_key = "albatross-reunion"
pub const unread_key = "{save_key}.unread"

pub fn stored(tab: BrowserTab) -> Text? { tab.stored(:local, save_key) }

// The page's copy of a damaged save.
pub fn unread(tab: BrowserTab) -> Text? { tab.stored(:local, unread_key) }

// Stores the text as another tab would. A tab that's frozen doesn't hear of that.
pub fn store_text(tab: BrowserTab, text: Str?, key: Str = save_key, is_heard: Bool = true) {
  tab.store(:local, key, text, is_heard: is_heard)
}

// Changes the save while this tab sleeps.
pub fn change_unheard(tab: BrowserTab, change: fn(edit Logbook)) {
  var newer = json.decode<Logbook>(stored(tab) else "")
  change(edit newer)
  store_text(tab, json.encode(newer), is_heard: false)
}

// Opens a colony with these marks, as another tab might.
pub fn store_marks(tab: BrowserTab, shore: Shore, number: Number, marks: [Move]) {
  book = Logbook { visits: [Visit { shore, number, marks }] }
  store_text(tab, json.encode(book))
}

pub fn open_save(text: Str) -> BrowserTab {
  tab = open_blank_tab()
  store_text(tab, text)
  tab.visit("/")
  tab
}

pub fn says_unsaved(tab: BrowserTab) -> Bool { tab.has_text(css("body"), "couldn't be saved") }

// These are the first version's own words for Sandbar 1 once it's settled.
pub const settled_in_first_save = `{"level":"sandbar","number":1,"marks":[`
  + `{"link":[{"low":0,"high":3},"couple"]},{"link":[{"low":1,"high":2},"couple"]},`
  + `{"link":[{"low":4,"high":7},"couple"]},{"link":[{"low":5,"high":6},"couple"]},`
  + `{"guess":[3,1,"wing_fan"]},{"guess":[3,3,"sky_call"]},{"guess":[4,0,"bow"]},`
  + `{"guess":[4,2,"sky_call"]},{"guess":[6,0,"wing_fan"]},{"guess":[6,3,"bow"]}`
  + `],"is_settled":true}`

// Sandbar 1 is settled, and Sandbar 2 is open with Ada and Ben paired.
pub const first_save = `{"visits":[`
  + settled_in_first_save
  + `,{"level":"sandbar","number":2,`
  + `"marks":[{"link":[{"low":0,"high":1},"couple"]}],"is_settled":false}]}`

// Returns the file's text.
pub fn download_file(tab: BrowserTab) -> Text {
  tab.click("How to play")
  tab.click("Save progress")
  tab.click("Back to the birds")
  tab.downloads().last()?.text() else panic("a file was downloaded")
}

// Chooses a file with these contents, in "How to play".
pub fn choose_file(tab: BrowserTab, contents: [u8]) {
  if tab.count(css("dialog")) == 0 { tab.click("How to play") }
  tab.add_file("progress.json", "application/json", contents)
  tab.type("Load progress", "progress.json")
}

pub fn load_file(tab: BrowserTab, file: Str) {
  choose_file(tab, file)
  tab.click("Load")
  expect tab.count(css("dialog")) == 0
}

pub fn offer(tab: BrowserTab) -> List<Text> { tab.texts(css("dialog.confirm h2")) }

// Every colony is won, and has enough crosses to make the file as large as it is once every colony
// has been settled by its hints.
pub fn crowded_file() -> Text {
  visits = Shore.all.flat_map(shore => {
    borders = generate.puzzle(shore, 1).answer.neighbor_pairs()
    marks = borders[..min(28, borders.size)].map(pair => Move.link(pair, :ruled_out))
    List.filled_by(999, i => Visit { shore, number: i + 1, star: :earned, marks, is_won: true })
  })

  backup.write(Logbook { visits })
}
