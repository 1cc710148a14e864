// The chosen ballast's known ranges in words, for anyone who can't tell their colors apart.
import icons { Icon }
import ../game
import ../jewels { route_color }
import ../story
import ./paint { RangeBar, Tinted }

pub view RangeList() {
  live bands = game.book.bands_for(game.launch.ballast)

  if not @bands.is_empty() {
    <section class="ranges" aria-label="Known ranges">
      <h3>"Known ranges"</h3>
      <ul>
        for band in @bands key band.low {
          is_current = band.has(game.launch)
          <li>
            <button
              class="plain choice"
              aria-current={is_current}
              on.click={game.set_strength(band.low)}
            >
              <svg
                class="swatch"
                viewBox="{band.low} 0 {band.high - band.low + 1} 6"
                preserveAspectRatio="none"
                aria-hidden="true"
              >
                <Tinted tint={route_color(band.route, game.book)}><RangeBar band={band}/></Tinted>
              </svg>
              <span>{story.headline(band, game.mine)}</span>
              if is_current { <Icon name={icons.arrow_left}/> }
            </button>
          </li>
        }
      </ul>
    </section>
  }
}
