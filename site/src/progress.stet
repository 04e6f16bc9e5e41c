// Saving all four shores to a file, and loading them back.
import icons { Icon }
import ./backup
import ./session

pub view Progress() {
  <h3>"Your progress"</h3>
  <p>"It’s kept in this browser. Save it to a file to keep it safe, or to take it to another."</p>
  <div class="row">
    <button on.click={save_file()}><Icon name={icons.download}/>"Save progress"</button>
  </div>
}

fn save_file() {
  session.catch_up()
  Files.download(Files.from_bytes(backup.file_name, "application/json", backup.write(session.book)))
}
