// A browser saves only a colony's shore, number and marks, so the colonies that people have played
// must stay as they are. If a test here fails, the change would put other birds under their marks.
// Undo it, or else save under a new key in autosave.stet before you write down new checksums.
import crc
import test_tabs { css, open_tab }
import ./generate
import ./logbook
import ./samples
import ./shore { Shore }
import ./words
import ./storing { store_text }

const batch_size = 27

// There's a row for each batch of numbers, and a column for each shore.
const checksums = """
  ca928bfe 2cc433fc 979b2dcb 2b266911
  cd1e9acc f755b20d 07fc4985 96951ba3
  6f79bd32 d21038f4 f1af5294 367cc08b
  6eec0c9d 6ca13903 75d07866 13caf89d
  4a575844 c0a78f4b db55d1fc 954ae2c3
  850fefbf 94926dbe 32b7f353 b543b037
  174b7560 b1c1cba7 211dbf5c 35bfe742
  f0bae633 8636671d ecc8a5ae 1bf73c0e
  416d0dec 543f9a8c 141fa66c a2ce5e72
  755148af 00f5baae 9cb295ff 172f7614
  68df36f6 369d9134 be97c5c7 fbd530b9
  dd262243 8bd2af0b 1df78dd4 6211fe83
  cd69adb2 aee8c6c3 f95741fa 9a00085e
  7aa2fe96 208706cb 23d41ce1 b00033e8
  d7187791 97d1fe14 28902446 368b70a8
  bfe1afee 1f93c198 81b75ad0 66c81023
  3f6ab2b6 4d7d67fd 526b47e1 ef3d4629
  e50f9b09 a1556c97 a75455e1 a3cc615a
  6f7d662a da968ae3 ed197a77 640c0b73
  7b4be686 c4ffdc9b 6a695cca 7be13a6e
  f8023d09 5c492443 500960ca 3691b894
  c27918d3 e9c3a417 4f867f12 39113efe
  a782b164 5dd08111 6a549f7d eb5ffc41
  7f63019a 135a3570 9a1529db e3169851
  46d05f88 36b51134 4d06e7e4 41e737f4
  d89a1c12 642d284f f93553b7 0cdd2410
  ac0fb9a9 6906c687 d3d2dd84 d8f7bb9b
  3dfd124c 41a44e8f 96da9467 7a60994f
  6d321d97 9cb0d517 222eb353 50570799
  1dce2801 dbf7cec2 01c4e25b df05d29c
  0ba218b7 c6ca9a3e 55aec2b0 7c61de3c
  e90d7038 8e8b0dfc ac07f152 875f9471
  13cac531 2b6f225b bf95e87b a821238b
  84515ea4 80ee6bcf 5831e91c 71d238c2
  eb2f66f3 35708ae4 bedefa56 b4e99561
  6b4351a7 46fc49d7 88af6cdd 86b2731a
  5cbeb5d4 f752817d 9ae20861 b6cfaaae
  """

// All that a puzzle gives the player, in a form that doesn't depend on how the code holds it.
fn clues(shore: Shore, number: Int) -> List<Text> {
  start = generate.puzzle(shore, number).start
  [
    start.flock.birds.map(bird => "{bird.cell.column},{bird.cell.row}").join(" "),
    samples.spelled(start.flock),
    start.glances.map(glance => "{glance.admirer}>{glance.admired}").sorted().join(" "),
  ]
}

fn checksum(shore: Shore, batch: Int) -> Text {
  colonies = List.filled_by(batch_size, i => clues(shore, 1 + batch * batch_size + i).join("\n"))
  crc.crc32(0, colonies.join("\n\n")).hex(8)
}

fn is_unchanged(shore: Shore, batch: Int) -> Bool {
  checksum(shore, batch) == checksums.lines()[batch].split(' ').list()[Int(shore)]
}

expect checksums.lines().size == 37 and 37 * batch_size == logbook.last_number

// slow/every_colony.sh runs this as JavaScript too, and finds it by its title.
test "every colony is the one that was published" {
  set_time_limit(120s)
  expect is_unchanged(each(Shore.all), each(0..37))
}

// This is the colony that playing.tests draws.
expect clues(:sandbar, 1) == [
  "0,0 2,0 4,0 1,1 3,1 0,2 2,2 4,2",
  "C:CSBW W:WSCB W:CWBS C:S?B? S:?W?S S:BSCW B:?SC? B:BSWC",
  "3>1 3>4",
]

const last_colony_save = `{"visits":[{"level":"SHORE","number":999,`
  + `"marks":[{"link":[{"low":0,"high":1},"couple"]}],"is_settled":false}]}`

// The page runs as JavaScript, and the checksums are of native code.
test "a game that was saved by the first version opens on the same birds" with test_tabs {
  set_time_limit(120s)
  tab = open_tab("/")
  for shore in Shore.all {
    store_text(tab, last_colony_save.replace("SHORE", shore.name))
    tab.reload()

    var start = generate.puzzle(shore, 999).start
    start.flock.join(0, 1)
    for id in start.flock.ids() {
      expect tab.attribute(css("#bird-{id}"), "aria-label") == words.description(start.flock, id)
    }

    expect tab.count(css("#island .glance")) == start.glances.size
    for glance in start.glances {
      eye = css("#border-{glance.pair().low}-{glance.pair().high} :has(> .glance)")
      expect tab.attribute(eye, "data-tip") == words.glance(glance)
    }
  }
}
