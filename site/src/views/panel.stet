// The panel beside the map, from which the cart is launched.
import ../game
import ../units { Unit }
import ./ballast { BallastChoice }
import ./dial { Dial }
import ./range_list { RangeList }
import ./report { Report }

pub view Panel() {
  <section class="panel" aria-label="Launch controls">
    <div class="settings"><Dial/><BallastChoice/></div>
    <div class="launcher">
      <UnitSwitch/>
      <button
        id="shove"
        class="shove"
        class.primary={game.ride is none}
        on.click={game.shove_or_skip()}
      >
        if game.ride is not none { "Skip" } else if game.band is none { "Shove" } else { "Replay" }
      </button>
    </div>
    <div class="findings"><Report/><RangeList/></div>
  </section>
}

// These aren't radio buttons, whose arrow keys would turn the dial as well.
view UnitSwitch() {
  <div class="segmented" role="group" aria-label="Speed unit">
    for unit in Unit.all {
      <button aria-pressed={unit == game.unit} on.click={game.set_unit(unit)}>{unit.label}</button>
    }
  </div>
}
