// How far the player has got, and what's wrong on the board.
import icons { Icon }
import ./board { Board }
import ./game { Game }
import ./logbook { Star }
import ./rules
import ./words

pub view Tally(current: Game) {
  flock = current.position.flock
  hidden = game.empty_places(current.given)

  <dl class="tally">
    <Count label="Couples" done={flock.couples().size} total={flock.birds.size / 2}/>
    <Count label="Blanks filled" done={hidden - game.empty_places(flock)} total={hidden}/>
  </dl>
}

table standing(star: Star) -> Str {
  :to_be_had => "This colony’s star is still to be had."
  :gone      => "This colony’s star is gone."
  :earned    => "This colony’s star is earned."
}

pub view StarStatus(star: Star) {
  <p id="star" class="star-{star.name}">
    <Icon name={if star == :gone { icons.star_off } else { icons.star }}/>{standing(star)}
  </p>
}

view Count(label: Str, done: Int, total: Int) {
  <div style.--done="{100 * done / max(total, 1)}%">
    <dt>{label}</dt><dd>"{done} of {total}"</dd>
  </div>
}

pub view Troubles(position: Board) {
  <ul id="troubles" aria-label="Trouble" aria-live="polite">
    for pair in rules.elopements(position.flock) key pair { <li>{words.elopement(pair)}</li> }
    for glance in position.glances.filter(it => it.is_broken(position.flock)) key glance {
      <li>{words.broken_glance(glance)}</li>
    }
  </ul>
}
