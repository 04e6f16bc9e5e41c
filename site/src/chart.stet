// Choosing a shore, and a colony on it.
import icons { Icon }
import widgets/tabs
import ./logbook
import ./session
import ./shore { Shore }

pub view Chart() {
  <nav aria-label="Puzzles">
    <tabs.Tabs
      id="shores"
      aria-label="Shores"
      items={Shore.all}
      selected={session.shore}
      on.select={session.open(value, session.book.latest_number(value))}
    >
      view label(shore) {
        {shore.label}
        wins = session.book.win_count(shore)
        stars = session.book.star_count(shore)
        if wins > 0 {
          <span class="settled">
            " ♥{wins}"
            if stars > 0 { " ★{stars}" }
            <span class="sr-only">" settled"</span>
          </span>
        }
      }
    </tabs.Tabs>
    <div class="stepper">
      <button
        class="ghost icon"
        aria-label="Previous colony"
        disabled={session.number == 1}
        on.click={session.move_on(-1)}
      >
        <Icon name={icons.chevron_left}/>
      </button>
      <span id="colony-number">"Colony {session.number}"</span>
      <button
        class="ghost icon"
        aria-label="Next colony"
        disabled={session.number == logbook.last_number}
        on.click={session.move_on(1)}
      >
        <Icon name={icons.chevron_right}/>
      </button>
    </div>
  </nav>
}
