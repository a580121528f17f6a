import site
import ./art/parts { Parts }
import ./game
import ./screens/welcome { Welcome }

const config = site.Config { base: "./" }

view Page() {
  <div class="light">
    <Parts/>
    if game.current is some(here) { <h1>{here.home().name()}</h1> } else { <Welcome/> }
  </div>
}
