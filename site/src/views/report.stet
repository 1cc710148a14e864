// What happens on the route that the dial is set to.
import ../game
import ../story

pub view Report() {
  // There's room for the longest known route, so the list below stays put as its rows are chosen.
  live most_lines = game.book.bands_for(game.launch.ballast)
      .map(band => story.lines(band.middle_run(game.mine.maze), game.mine, game.unit).size)
      .max()
    else 0

  <div class="report" style.--lines={@most_lines}>
    <p class="headline" role="status">
      if game.ride is not none {
        "The cart is choosing…"
      } else if game.band is some(band) {
        {story.headline(band, game.mine)}
      } else {
        "Notch {game.launch.strength}: not tried yet"
      }
    </p>
    if game.shown_run is some(run) {
      <ol>
        for i, line in story.lines(run, game.mine, game.unit) key i {
          <li>"{line.place} "<span>{line.event}</span></li>
        }
      </ol>
    } else {
      <p class="muted">
        "Shove the cart to see where it goes. Every notch that would go the same way then lights up."
      </p>
    }
  </div>
}
