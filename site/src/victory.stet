// What the player sees when a colony is settled.
import icons { Icon }
import ./albatross { Albatross }
import ./logbook
import ./session
import ./shore { Shore }

pub view Victory() {
  couples = session.current.position.flock.couples().size

  <section id="victory" class="leaf" role="status">
    <h2>"The colony is settled"</h2>
    <p>"All {couples} couples are dancing, and for all their glances, nobody is going to elope."</p>
    <div class="row">
      if session.number < logbook.last_number {
        <button class="primary" on.click={session.move_on(1)}>
          "Another colony"<Icon name={icons.arrow_right}/>
        </button>
      }
      if Shore.all.get(Int(session.shore) + 1) is some(harder) {
        <button on.click={session.open(harder, session.book.latest_number(harder))}>
          "Try the {harder.label}"
        </button>
      }
    </div>
  </section>
}

// A skein of birds crosses the window once.
pub view Flypast() {
  <svg class="flypast" viewBox="-420 -330 520 580" aria-hidden="true">
    for rank in -3..=3 {
      <g transform="translate({-110 * rank.abs()} {72 * rank})">
        <Albatross dance={:wing_fan} is_flying={true}/>
      </g>
    }
  </svg>
}
