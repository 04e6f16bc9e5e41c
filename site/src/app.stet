import site
import ./game { Game }
import ./generate
import ./island { Island }

const config = site.Config { base: "./" }

view Page() {
  <div class="reunion">
    <header><h1>"The Albatross Reunion"</h1></header>
    <main><Island current={Game(generate.puzzle(:sandbar, 1).start)}/></main>
  </div>
}
