// The selected bird, with a button for everything that can be marked about it.
import ./albatross { Albatross }
import ./board { Board }
import ./colony { Pair }
import ./game { Game }
import ./ranking { Place }
import ./session
import ./token { InlineToken }
import ./words { name, ordinal }

pub view Profile(current: Game, id: Int) {
  position = current.position
  bird = position.flock.birds.get(id) else return

  <section
    id="profile"
    class="leaf"
    aria-label="About {name(id)}"
    tabindex="-1"
    on.keydown.escape={Window.focus("bird-{id}")}
  >
    <header>
      <svg class="portrait dance-{bird.dance.name}" viewBox="-62 -98 124 124" aria-hidden="true">
        <Albatross dance={bird.dance} is_dancing={true}/>
      </svg>
      <hgroup><h2>{name(id)}</h2><p>"dances the {bird.dance.label}"</p></hgroup>
    </header>
    <div>
      <h3>"Admires"</h3>
      <ol id="admires">
        for place in 0..4 { <RankedPlace current={current} id={id} place={place}/> }
      </ol>
    </div>
    <div>
      <h3>"Neighbors"</h3>
      <ul id="neighbors">
        for other in position.flock.neighbors(id) {
          <Neighbor position={position} id={id} other={other}/>
        }
      </ul>
    </div>
    for glance in position.glances.filter(it => it.pair().has(id)) key glance {
      <p class="clue muted">{words.glance(glance)}</p>
    }
  </section>
}

view RankedPlace(current: Game, id: Int, place: Place) {
  given = current.given.birds[id].ranking

  <li>
    <span class="ordinal muted">{ordinal(place)}</span>
    if given.places[place] is some(dance) {
      <span class="given"><InlineToken dance={dance}/>{dance.label}</span>
    } else {
      for dance in given.missing() {
        is_chosen = current.position.flock.birds[id].ranking.places[place] == dance
        <button
          class="small choice"
          aria-label="{dance.label} {ordinal(place)}"
          aria-pressed={is_chosen}
          on.click={session.play([:guess(id, place, if is_chosen { none } else { dance })])}
        >
          <InlineToken dance={dance} is_guess={true}/>
          {dance.label}
        </button>
      }
    }
  </li>
}

view Neighbor(position: Board, id: Int, other: Int) {
  pair = Pair(id, other)
  link = game.link_between(position, pair)
  dance = position.flock.birds[other].dance

  <li>
    <InlineToken dance={dance}/>
    <span class="who">"{name(other)} " <small class="muted">{dance.label}</small></span>
    <button
      class="small choice"
      aria-label="Pair with {name(other)}"
      aria-pressed={link == :couple}
      on.click={session.toggle(pair, :couple)}
    >
      "Pair"
    </button>
    <button
      class="small choice"
      aria-label="Rule out {name(other)}"
      aria-pressed={link == :ruled_out}
      on.click={session.toggle(pair, :ruled_out)}
    >
      "Rule out"
    </button>
  </li>
}
