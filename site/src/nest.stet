// What stands in one hexagon: a bird, the sign of its dance, its ranking and its name.
import ./albatross { Albatross }
import ./borders
import ./colony { Colony }
import ./hex
import ./layout
import ./ranking { Ranking }
import ./session
import ./theater
import ./token { Token }
import ./words { name }

pub view Nest(flock: Colony, id: Int, given: Ranking, on.grab: PointerEvent) {
  bird = flock.birds.get(id) else return
  mate = flock.partners[id]
  act = theater.beat?.act else :still
  watched = if act is :longing(admirer, admired) and admirer == id { some(admired) } else { mate }
  faces_left = watched is some(other) and flock.birds[other].cell.column < bird.cell.column

  <g
    id="nest-{id}"
    class="nest dance-{bird.dance.name}"
    class.offstage={theater.is_offstage(id)}
    transform="translate({layout.nest(flock, id).svg()})"
  >
    if session.nudge is some(:pointer(lit, _)) and lit == id {
      <circle class="spotlight" cy="-6" r="82"/>
    }

    // With a handler for moves, the bird keeps hold of the pointer. The island hears them too.
    <g
      id="bird-{id}"
      class="bird"
      role="button"
      tabindex={if id == (session.selected else 0) { 0 } else { -1 }}
      aria-label={words.description(flock, id)}
      aria-pressed={session.selected == id}
      on.focus={session.follow_focus(id)}
      on.click={session.select(id)}
      on.keydown={press_key(event, flock, id)}
      on.pointerdown={on.grab(event)}
      on.pointermove={}
    >
      <circle class="reach" r="76"/>
      <circle class="halo" cy="-28" r="43"/>
      <g class="own-dance" transform="translate(0 -73) scale(0.92)"><Token dance={bird.dance}/></g>
      <g transform="translate(0 13)">
        <g
          class="facing"
          class.left={faces_left}
          class.away={act is :eloping(a, b) and (a == id or b == id)}
        >
          <Albatross dance={bird.dance} is_dancing={mate is not none}/>
        </g>
      </g>
    </g>
    <rect class="slate" x="-61" y="18" width="122" height="33" rx="16.5"/>
    for place, dance in bird.ranking.places key place {
      is_hidden = given.places[place] is none
      <g
        role="presentation"
        class.fillable={is_hidden}
        data-place={place}
        transform="translate({F64(place) * 29.0 - 43.5} 34.5)"
        on.click={session.cycle(id, place)}
      >
        <Token dance={dance} is_guess={is_hidden}/>
        if mate is some(partner) and dance == flock.birds[partner].dance {
          <path class="partners-dance" d={borders.heart} transform="translate(0 -15) scale(0.55)"/>
        }
      </g>
    }
    <text class="name" y="69">{name(id)}</text>
  </g>
}

fn press_key(event: KeyEvent, flock: Colony, id: Int) {
  if event.ctrl or event.alt or event.meta { return }

  cells = flock.birds.map(bird => bird.cell)
  match event.key {
    "ArrowLeft" => go_to(max(id - 1, 0))
    "ArrowRight" => go_to(min(id + 1, cells.size - 1))
    "ArrowUp" => go_to(hex.step_rows(cells, id, -1))
    "ArrowDown" => go_to(hex.step_rows(cells, id, 1))
    "1" | "2" | "3" | "4" => session.cycle(id, event.key[0] - '1')
    "Enter" | " " => {
      session.select(id)
      Window.focus("profile")
    }
    else => return
  }

  event.prevent_default()
}

fn go_to(bird: Int) {
  session.select(bird)
  Window.focus("bird-{bird}")
}
