// The birds are named in alphabetical order along the rows, which makes a name easy to find.
const names =
  "Ada Ben Cleo Dot Eli Finn Gus Hana Ivy Juno Kai Lulu Milo Nia Otto Pip Quin Rua Sol Tui Uma Vic"

pub fn name(bird: Int) -> Text { names.split(' ').list()[bird] }

pub fn ordinal(place: Int) -> Str { ["1st", "2nd", "3rd", "4th"][place] }
