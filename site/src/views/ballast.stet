// The choice of ballast. Each has its dial unrolled beside it, so that they can be compared.
import ../game
import ../jewels { route_color }
import ../rules/cart { Ballast, notches }
import ./paint { RangeBar, Tinted }

pub view BallastChoice() {
  <div class="ballasts" role="group" aria-label="Ballast">
    <h3>"Ballast"</h3>
    for ballast in Ballast.all {
      <button
        class="plain choice"
        aria-label="{ballast.label}, {ballast.weight} kg"
        aria-pressed={ballast == game.launch.ballast}
        on.click={game.set_ballast(ballast)}
      >
        <strong>{ballast.label}</strong>
        <small>"{ballast.weight} kg"</small>
        <Strip ballast={ballast}/>
      </button>
    }
  </div>
}

view Strip(ballast: Ballast) {
  <svg
    class="strip strip-{ballast.name}"
    viewBox="1 0 {notches} 6"
    preserveAspectRatio="none"
    aria-hidden="true"
  >
    for band in game.book.bands_for(ballast) key band.low {
      <Tinted tint={route_color(band.route, game.book)}><RangeBar band={band}/></Tinted>
    }
    // A divider is a thin cut under a white tick, which leaves room for a range of one notch.
    for notch in game.book.dividers(ballast) {
      <g class="divider" data-after={notch}>
        <path class="cut" d="M{notch + 1} 0v6"/>
        <path d="M{notch + 1} -2.4V1"/>
      </g>
    }
    // This points up from under the strip, so that it can't be taken for a divider.
    if ballast == game.launch.ballast {
      <path class="cursor" d="M{F64(game.launch.strength) + 0.5} 5l1.6 3.4h-3.2Z"/>
    }
  </svg>
}
