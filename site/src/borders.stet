// What's drawn between neighbors: couples, crosses, glances and elopements.
import ./board { Board }
import ./colony { Colony, Pair }
import ./game
import ./layout
import ./rules { Glance }
import ./session
import ./theater
import ./words

pub const heart = "M0 12C-20-1-13-14-5-12Q-2-11 0-7Q2-11 5-12C13-14 20-1 0 12Z"

const two_nests = "M-80-81L0-34.8L80-81L150-40.5V40.5L80 81L0 34.8L-80 81L-150 40.5V-40.5Z"

// This goes under the birds, and makes one nest of two.
pub view SharedNest(flock: Colony, pair: Pair, is_supposed: Bool) {
  bearing = layout.bearing(flock, pair.low, pair.high)

  <g
    class="shared-nest"
    class.supposed={is_supposed}
    class.offstage={is_offstage(pair)}
    transform="translate({layout.border(flock, pair).svg()}) rotate({bearing})"
  >
    <path class="rim" d={two_nests}/>
    <path class="lining" d={two_nests}/>
  </g>
}

pub view Borders(position: Board) {
  eloping = rules.elopements(position.flock)

  for pair in position.flock.neighbor_pairs() key pair {
    <Border position={position} pair={pair} is_eloping={eloping.has(pair)}/>
  }
}

view Border(position: Board, pair: Pair, is_eloping: Bool) {
  link = game.link_between(position, pair)
  is_taken = [pair.low, pair.high].any(bird => position.flock.partners[bird] is not none)
  clue = position.glances.first_where(it => it.pair() == pair)

  <g
    id="border-{pair.low}-{pair.high}"
    class="border"
    class.offstage={is_offstage(pair)}
    transform="translate({layout.border(position.flock, pair).svg()})"
    data-link={link.name}
    role="presentation"
    on.click={click(position, pair)}
    on.contextmenu.prevent={session.toggle(pair, :ruled_out)}
  >
    <circle class="reach" r="20"/>
    if is_eloping {
      <Explained flock={position.flock} pair={pair} sentence={words.elopement(pair)}>
        <ElopementFlag flock={position.flock} pair={pair}/>
      </Explained>
    } else if clue is some(glance) {
      <Explained flock={position.flock} pair={pair} sentence={words.glance(glance)}>
        <Eye flock={position.flock} glance={glance}/>
      </Explained>
    } else {
      match link {
        :couple => <path class="heart" d={heart}/>
        :ruled_out => <Cross is_moot={is_taken}/>
        :open => <circle class="pebble" class.spare={is_taken} r="6.5"/>
      }
    }

    // A flag or an eye takes the middle, so a cross moves along the border.
    if link == :ruled_out and (is_eloping or clue is not none) {
      turn = layout.bearing(position.flock, pair.low, pair.high)
      <g transform="rotate({turn}) translate(0 -28) rotate({-turn}) scale(0.75)"><Cross/></g>
    }
  </g>
}

view Cross(is_moot: Bool = false) {
  <path class="cross" class.moot={is_moot} d="M-7-7L7 7M7-7L-7 7"/>
}

// A click takes away a mark that's there. On a glance, it opens the card that explains the glance.
fn click(position: Board, pair: Pair) {
  link = game.link_between(position, pair)
  if link != :open {
    session.toggle(pair, link)
  } else if position.glances.first_where(it => it.pair() == pair) is some(glance) {
    session.select(glance.admirer)
  } else {
    session.toggle(pair, session.tool)
  }
}

fn is_offstage(pair: Pair) -> Bool {
  theater.is_offstage(pair.low) or theater.is_offstage(pair.high)
}

// A tooltip goes beside its element's box, so an unseen rectangle stretches that over both nests.
view Explained(flock: Colony, pair: Pair, sentence: Str, children: view()) {
  span = layout.span(flock, pair)

  <g data-tip={sentence}>
    <rect class="span" x={-span.x / 2.0} y={-span.y / 2.0} width={span.x} height={span.y}/>
    children()
  </g>
}

view ElopementFlag(flock: Colony, pair: Pair) {
  <g class="elopement">
    <ElopementSign bearing={layout.bearing(flock, pair.low, pair.high)}/>
  </g>
}

pub view ElopementSign(bearing: F64) {
  <g class="alarm">
    <path
      d="M-27 0L-9-14A17 17 0 0 1 9-14L27 0L9 14A17 17 0 0 1-9 14Z"
      transform="rotate({bearing})"
    />
    <text y="8">"!"</text>
  </g>
}

view Eye(flock: Colony, glance: Glance) {
  bearing = layout.bearing(flock, glance.admirer, glance.admired)

  // An eye that points upward stands back, so that its tip is clear of the ranking above it.
  setback = if bearing < 0.0 { 10 } else { 0 }

  <g
    class="glance"
    transform="rotate({bearing}) translate({-setback} 0) rotate({-bearing})"
    class.met={glance.is_met(flock)}
    class.broken={glance.is_broken(flock)}
  >
    <GlanceSign bearing={bearing}/>
    if glance.is_broken(flock) { <path class="slash" d="M-10 10L10-10"/> }
  </g>
}

pub view GlanceSign(bearing: F64) {
  <g class="eye">
    <path class="pointer" d="M29 0L8 13.5A15.7 15.7 0 1 1 8-13.5Z" transform="rotate({bearing})"/>
    <path class="white" d="M-11.5 0Q0-13 11.5 0Q0 13-11.5 0Z"/>
    <circle r="4.2"/>
  </g>
}
