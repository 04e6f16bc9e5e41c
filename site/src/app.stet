import icons { Icon }
import site
import widgets/dialog
import widgets/shortcuts
import widgets/tabs
import widgets/tooltips
import ./captions { Captions }
import ./chart { Chart }
import ./damage { DamageNotice }
import ./fitting { Fitting }
import ./guide { Guide, Help }
import ./island { Island }
import ./profile { Profile }
import ./session
import ./status { StarStatus, Tally, Troubles }
import ./theater
import ./toolbar { Toolbar }
import ./victory { Flypast, Victory }

const config = site.Config { base: "./" }

view Page() {
  var listener = shortcuts.Listener()

  <Fitting
    class="reunion"
    hint={theater.hint}
    cue={theater.cue}
    on.keydown={
      id = @listener.press(event, toolbar.commands) else return

      // A key that's held down a little too long mustn't give the second nudge away.
      if id != :nudge or not event.repeat { toolbar.run(id) }
    }
  >
    <header class="masthead">
      <h1>"The Albatross Reunion"</h1>
      <Chart/>
      <button
        class="ghost icon"
        aria-label="How to play"
        data-tip="How to play"
        on.click={toolbar.run(:help)}
      >
        <Icon name={icons.circle_question_mark}/>
      </button>
    </header>
    <main>
      // Tab goes straight to a bird, and a click between two mustn't give all this the focus.
      <tabs.Panel id="shores" class="shore" tabindex={none}>
        <Puzzle key={(session.shore, session.number)}/>
      </tabs.Panel>
    </main>
    if toolbar.shows_help { <Help on.close={toolbar.close_help()}/> }
    <dialog.ConfirmDialog/>
    <tooltips.Tooltips/>
  </Fitting>
}

view Puzzle() {
  current = session.current

  is_settled = current.position.is_settled()
  nudge = session.nudge.map(it => it.line())

  <div class="sea"><Island current={current}/></div>
  <div class="notebook">
    if session.save.shows_damage { <DamageNotice/> }
    <section class="leaf" class.nudging={nudge is not none} aria-label="Progress">
      <Toolbar/>
      <Tally current={current}/>
      <StarStatus star={session.star}/>
      if not is_settled {
        <div class="offers">
          <button on.click={session.ask_for_nudge()}>
            <Icon name={icons.lightbulb}/>"Nudge me"
          </button>
          <button class="primary" on.click={session.ask_for_hint()}>
            <Icon name={icons.drama}/>"Act out a hint"
          </button>
        </div>
      }

      // This goes under its button, which then stays put for a second press.
      if nudge is some(line) { <p id="nudge">{line}</p> }
      <p class="sr-only" role="status">{theater.beat?.line else nudge else ""}</p>
    </section>
    if is_settled {
      <Victory/>
      <Flypast/>
    }
    if theater.hint is some(hint) {
      <Captions hint={hint}/>
    } else if session.selected is some(id) {
      <Profile current={current} id={id}/>
    } else if not is_settled {
      <section id="guide" class="leaf" aria-label="The rules"><Guide/></section>
    }

    // This comes last, so that no button moves when it appears.
    <Troubles position={current.position}/>
  </div>
}
