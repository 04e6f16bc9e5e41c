// The copies of a damaged save, which are only kept in room that nothing else needs.

const unread_key = "albatross-reunion.unread"

// The slot makes this copy by itself, when it saves over a text that it couldn't read in full.
const replaced_key = "albatross-reunion.replaced"

// The game goes on even if there's no room for the copy.
pub fn set_aside(text: Str) { _ = Storage.set(:local, unread_key, text) }

// Takes the copies away one at a time until `write` succeeds, and says whether it did. Then puts
// back those that fit, which is all of them if nothing was written.
pub fn with_room(write: fn() -> Bool) -> Bool {
  var is_written = write(), taken = List<(Text, Text)>()
  for key in [replaced_key, unread_key] {
    if is_written { break }
    text = Storage.get(:local, key) else continue

    // A browser that won't even let the copy shrink wouldn't take it back.
    if not Storage.set(:local, key, "") { break }
    _ = Storage.set(:local, key, none)
    taken.push((key, text))
    is_written = write()
  }

  for (key, text) in reverse taken { _ = Storage.set(:local, key, text) }
  is_written
}
