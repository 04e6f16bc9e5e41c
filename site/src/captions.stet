// A hint's words. Choosing a line holds the scene there. fitting.stet keeps them on the screen.
import icons { Icon }
import ./hints { Hint }
import ./session
import ./theater

pub view Captions(hint: Hint) {
  <section id="hint" class="leaf" aria-label="The hint’s story">
    <ol>
      for index, beat in hint.beats key index {
        <li id="line-{index}">
          <button
            class="plain"
            aria-current={if index == theater.cue { "step" } else { "false" }}
            on.click={theater.hold_at(index)}
          >
            {beat.line}
          </button>
        </li>
      }
    </ol>
    <div class="row">
      <button id="advice" on.click={session.play(hint.moves)}>
        <Icon name={icons.check}/>{hint.advice}
      </button>
      <button class="ghost end" on.click={theater.close()}>"Close"</button>
    </div>
  </section>
}
