// Tells the player that some or all of the save was lost.
import ./session

pub view DamageNotice() {
  // After a reload, the page first goes back to where it was scrolled.
  task come_into_view {
    await sleep(100ms)
    Window.scroll_into_view("damage")
  }

  <section id="damage" class="leaf" role="alert">
    <p>"Your saved progress couldn’t be read in full. Whatever could be read has been kept."</p>
    <button on.click={session.save.dismiss_damage()}>"Dismiss"</button>
  </section>
}
