import site
import widgets/shortcuts
import widgets/tooltips
import ./island { Island }
import ./profile { Profile }
import ./session
import ./status { Tally, Troubles }
import ./toolbar { Toolbar }

const config = site.Config { base: "./" }

view Page() {
  var listener = shortcuts.Listener()

  <div
    class="reunion"
    on.keydown={if @listener.press(event, toolbar.commands) is some(id) { toolbar.run(id) }}
  >
    <header><h1>"The Albatross Reunion"</h1></header>
    <main>
      <div class="sea"><Island current={session.current}/></div>
      <div class="notebook">
        <section class="leaf" aria-label="Progress">
          <Toolbar/>
          <Tally current={session.current}/>
          <Troubles position={session.current.position}/>
        </section>
        if session.selected is some(id) { <Profile current={session.current} id={id}/> }
      </div>
    </main>
    <tooltips.Tooltips/>
  </div>
}
