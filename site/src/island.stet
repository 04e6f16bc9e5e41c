// The board.
import ./borders { Borders, SharedNest }
import ./game { Game }
import ./ground { Ground }
import ./layout
import ./nest { Nest }

pub view Island(current: Game) {
  flock = current.position.flock

  extent = layout.extent(flock)

  <svg
    id="island"
    viewBox="0 0 {extent.svg()}"
    style.--shape={extent.x / extent.y}
    role="group"
    aria-label="The colony"
  >
    <Ground flock={current.given}/>
    for pair in flock.couples() key pair { <SharedNest flock={flock} pair={pair}/> }
    for id, bird in current.given.birds key id {
      <Nest flock={flock} id={id} given={bird.ranking}/>
    }
    <Borders position={current.position}/>
  </svg>
}
