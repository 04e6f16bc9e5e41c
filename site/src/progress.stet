// Saving all four shores to a file, and loading them back.
import icons { Icon }
import uploads
import widgets/dialog
import ./backup
import ./logbook { Logbook }
import ./session
import ./shore { Shore }

type Refusal = unreadable | no_room

table explanation(refusal: Refusal) -> Str {
  :unreadable => "That file can’t be read as saved progress, so nothing was loaded."
  :no_room    => "This browser has no room to keep that progress, so nothing was loaded."
}

pub view Progress(on.loaded) {
  var refusal: Refusal? = none

  action offer(chosen: File) {
    restart if running

    @refusal = none
    text = await Files.read_text(chosen) else return refuse(:unreadable)
    file = backup.read(text) else return refuse(:unreadable)
    is_wanted = await dialog.confirm(
      "This file holds {holdings(file)}",
      detail: "Loading it replaces your marks on every shore, and can’t be undone. You keep the hearts and stars that you’ve earned here, and help that you’ve had here still counts.",
      accept: "Load",
      decline: "Cancel",
      is_destructive: true,
    )

    if not is_wanted { return }
    if session.save.load(file) { await on.loaded() } else { refuse(:no_room) }
  }

  fn refuse(reason: Refusal) {
    @refusal = reason
    Window.scroll_into_view("refusal")
  }

  <h3>"Your progress"</h3>
  <p>"It’s kept in this browser. Save it to a file to keep it safe, or to take it to another."</p>
  <div class="row">
    <button on.click={save_file()}><Icon name={icons.download}/>"Save progress"</button>
    <uploads.FileButton
      accept=".json,application/json"
      multiple={false}
      on.files={if value.first() is some(chosen) { offer(chosen) }}
    >
      <Icon name={icons.upload}/>"Load progress"
    </uploads.FileButton>
  </div>
  if @refusal is some(reason) {
    <p id="refusal" class="alert danger" role="alert">{explanation(reason)}</p>
  }
}

fn holdings(file: Logbook) -> Text {
  hearts = Shore.all.sum(shore => file.win_count(shore))
  stars = Shore.all.sum(shore => file.star_count(shore))
  "♥{hearts} ★{stars}"
}

fn save_file() {
  session.save.catch_up()
  Files.download(Files.from_bytes(backup.file_name, "application/json", backup.write(session.book)))
}
