// The panel beside the map, from which the cart is launched.
import ../game
import ./ballast { BallastChoice }
import ./dial { Dial }

pub view Panel() {
  <section class="panel" aria-label="Launch controls">
    <div class="settings"><Dial/><BallastChoice/></div>
    <button id="shove" class="primary shove" on.click={game.shove()}>"Shove"</button>
  </section>
}
