// What's drawn over the island while a hint is acted out.
import ./albatross { Albatross }
import ./borders { heart }
import ./colony { Colony, Pair }
import ./layout
import ./scenes { Beat }

pub view Acting(beat: Beat) {
  flock = beat.position.flock

  <g class="acting" aria-hidden="true">
    match beat.act {
      :still => {}
      :longing(bird, other) => <Longing flock={flock} bird={bird} other={other}/>
      :eloping(bird, lover) => <Flight flock={flock} lovers={Pair(bird, lover)}/>
    }
  </g>
}

// One of Cupid's arrows, from the bird to the one that it wants.
view Longing(flock: Colony, bird: Int, other: Int) {
  between = layout.border(flock, Pair(bird, other))

  <g
    class="longing"
    transform="translate({between.svg()}) translate(0 -28) rotate({layout.bearing(flock, bird, other)})"
  >
    <g class="arrow">
      <path d="M24-3H-24L-33-11H-48L-39 0L-48 11H-33L-24 3H24Z"/>
      <path d={heart} transform="translate(30 0) rotate(-90) scale(1.3)"/>
    </g>
  </g>
}

// The lovers leave their nests, meet over the border between them, and fly off together.
view Flight(flock: Colony, lovers: Pair) {
  tryst = layout.border(flock, lovers)

  for couple in flock.couples().filter(it => it.has(lovers.low) or it.has(lovers.high)) key couple {
    <path
      class="crack"
      d="M0-8L-4-3L3 1L-2 5L0 12"
      pathLength="1"
      transform="translate({layout.border(flock, couple).svg()})"
    />
  }
  <g class="tryst" transform="translate({tryst.svg()})">
    <g class="lovers">
      for bird in [lovers.low, lovers.high] {
        home = layout.nest(flock, bird)
        <g
          class="lover"
          style.--x="{home.x - tryst.x}px"
          style.--y="{home.y - tryst.y}px"
          style.--side={if home.x < tryst.x { -1 } else { 1 }}
        >
          <Albatross dance={flock.birds[bird].dance} is_flying={true}/>
        </g>
      }
      <path class="vow" d={heart}/>
    </g>
  </g>
}
