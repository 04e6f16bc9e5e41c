// How far the player has got, and what's wrong on the board.
import ./board { Board }
import ./game { Game }
import ./rules
import ./words

pub view Tally(current: Game) {
  flock = current.position.flock
  hidden = game.empty_places(current.given)

  <dl class="tally">
    <Count label="Couples" done={flock.couples().size} total={flock.birds.size / 2}/>
    <Count label="Blanks filled" done={hidden - game.empty_places(flock)} total={hidden}/>
  </dl>
}

view Count(label: Str, done: Int, total: Int) {
  <div style.--done="{100 * done / max(total, 1)}%">
    <dt>{label}</dt><dd>"{done} of {total}"</dd>
  </div>
}

pub view Troubles(position: Board) {
  <ul id="troubles" aria-label="Trouble" aria-live="polite">
    for pair in rules.elopements(position.flock) key pair { <li>{words.elopement(pair)}</li> }
    for glance in position.glances.filter(it => it.is_broken(position.flock)) key glance {
      <li>{words.broken_glance(glance)}</li>
    }
  </ul>
}
