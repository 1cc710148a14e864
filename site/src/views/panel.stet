// The panel beside the map, from which the cart is launched.
import ../game
import ./ballast { BallastChoice }
import ./dial { Dial }
import ./range_list { RangeList }
import ./report { Report }

pub view Panel() {
  <section class="panel" aria-label="Launch controls">
    <div class="settings"><Dial/><BallastChoice/></div>
    <button
      id="shove"
      class="shove"
      class.primary={game.ride is none}
      on.click={game.shove_or_skip()}
    >
      if game.ride is not none { "Skip" } else if game.band is none { "Shove" } else { "Replay" }
    </button>
    <div class="findings"><Report/><RangeList/></div>
  </section>
}
