// The board, and dragging one bird to another.
import ./acting { Acting }
import ./borders { Borders, SharedNest }
import ./colony { Colony, Pair }
import ./game { Game }
import ./ground { Ground }
import ./layout { Point }
import ./nest { Nest }
import ./session
import ./theater

data Drag { bird: Int, pointer: Int, at: Point }

// The couple that letting go would mark.
fn Drag.couple(self, flock: Colony) -> Pair? {
  other = try layout.bird_at(flock, @at)
  if flock.are_neighbors(@bird, other) { Pair(@bird, other) } else { none }
}

pub view Island(current: Game) {
  var drag: Drag? = none
  live extent = layout.extent(current.given)
  live shown = theater.beat?.position else current.position

  fn grab(bird: Int, event: PointerEvent) {
    if event.button != 0 or event.ctrl { return }
    @drag = Drag { bird, pointer: event.id, at: layout.nest(current.given, bird) }
  }

  fn follow(event: PointerEvent) {
    // A second finger that moves is pinching, and the browser doesn't always cancel the first.
    if @drag?.pointer != event.id { @drag = none }

    scale = @extent.x / event.width
    if edit @drag is some(held) { held.at = Point { x: event.x * scale, y: event.y * scale } }
  }

  fn let_go(event: PointerEvent) {
    held = @drag else return
    if held.pointer != event.id { return }
    if held.couple(current.given) is some(pair) { session.play([:link(pair, session.tool)]) }
    @drag = none
  }

  flock = @shown.flock

  <svg
    id="island"
    viewBox="0 0 {@extent.svg()}"
    style.--shape={@extent.x / @extent.y}
    role="group"
    aria-label="The colony"
    on.pointermove={follow(event)}
    on.pointerup={let_go(event)}
    on.pointercancel={@drag = none}
  >
    <Ground flock={current.given}/>
    for pair in flock.couples() key pair {
      <SharedNest
        flock={flock}
        pair={pair}
        is_supposed={not current.position.flock.is_couple(pair)}
      />
    }
    if session.tool == :couple and @drag?.couple(flock) is some(pair) {
      <SharedNest flock={flock} pair={pair} is_supposed={true}/>
    }
    for id, bird in current.given.birds key id {
      <Nest flock={flock} id={id} given={bird.ranking} on.grab={grab(id, value)}/>
    }
    <Borders position={@shown}/>
    if theater.beat is some(beat) { <Acting key={theater.cue} beat={beat}/> }

    // A click on a board that's only supposed would mark the real one, so it just ends the hint.
    if @shown != current.position {
      <rect
        class="curtain"
        role="presentation"
        width="100%"
        height="100%"
        on.click={theater.close()}
      />
    }
    if @drag is some(held) and layout.bird_at(flock, held.at) != held.bird {
      <g class="courting" class.ruling-out={session.tool == :ruled_out}>
        <path class="trail" d="M{layout.nest(flock, held.bird).svg()}L{held.at.svg()}"/>
        <g transform="translate({held.at.svg()})">
          if session.tool == :couple { <path class="offer" d={borders.heart}/> }
        </g>
      </g>
    }
  </svg>
}
