// Helpers for the page tests. They play the first colony on the Sandbar, whose birds have these
// dances and rankings. C is Sky Call, and Dot glances at Ben and at Eli.
//
//     Ada C:CSBW     Ben W:WSCB     Cleo W:CWBS
//            Dot C:S?B?     Eli S:?W?S
//     Finn S:BSCW    Gus B:?SC?     Hana B:BSWC
import test_tabs { BrowserTab, css }

pub type Who = ada | ben | cleo | dot | eli | finn | gus | hana

pub fn nest_of(bird: Who) -> Text { "#bird-{Int(bird)}" }

pub fn ranking_shown(tab: BrowserTab, bird: Who) -> List<Text> {
  List.filled_by(4, place => {
    tab.attribute(css("{nest_of(bird)} [data-place='{place}'] .token"), "data-dance") else "missing"
  })
}
