// The choice of ballast. Each has its dial unrolled beside it, so that they can be compared.
import ../game
import ../jewels { route_color }
import ../rules/cart { Ballast, notches }
import ./paint { Tinted }

pub view BallastChoice() {
  <div class="ballasts" role="group" aria-label="Ballast">
    <h3>"Ballast"</h3>
    for ballast in Ballast.all {
      <button
        class="plain"
        aria-label="{ballast.label}, {ballast.weight} kg"
        aria-pressed={ballast == game.launch.ballast}
        on.click={game.set_ballast(ballast)}
      >
        <strong>{ballast.label}</strong>
        <small>"{ballast.weight} kg"</small>
        <Strip ballast={ballast}/>
      </button>
    }
  </div>
}

view Strip(ballast: Ballast) {
  <svg
    class="strip strip-{ballast.name}"
    viewBox="1 0 {notches} 6"
    preserveAspectRatio="none"
    aria-hidden="true"
  >
    for band in game.book.bands_for(ballast) key band.low {
      <Tinted tint={route_color(band.route, game.book)}>
        <rect x={band.low} width={band.high - band.low + 1} height="6" fill="currentColor"/>
      </Tinted>
    }
    if ballast == game.launch.ballast {
      <path class="cursor" d="M{F64(game.launch.strength) + 0.5} 0v6"/>
    }
  </svg>
}
