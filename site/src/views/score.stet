// How the player is doing in this mine.
import icons { Icon }
import ../game
import ../hint { hint }
import ../jewels { Jewel }
import ../levels { Level, advice }
import ../mine_id { MineId }
import ./paint { GemShape, Tinted }
import ./wild_mines { TodaysMine }

const wild_advice = "This is a wild mine. No one ballast reaches every chamber."

pub view Tally() {
  <div class="tally">
    <svg viewBox="-21 -18 {42 * game.mine.gems.size} 40" aria-hidden="true">
      for i, gem in game.mine.gems {
        <Tinted tint={Jewel.all[i].color()} transform="translate({42 * i} 0)">
          <g class="pip" class.found={game.lit_chambers.has(gem.chamber)}><GemShape/></g>
        </Tinted>
      }
    </svg>
    <span><strong>"{game.lit_chambers.size} of {game.mine.gems.size}"</strong>" chambers"</span>
    <span><strong>{game.book.score().with_noun("shove")}</strong>", par {game.here.par()}"</span>
  </div>
}

// This is the bar under the map.
pub view Notice() {
  <div class="notice" class.won={game.book.is_complete()} role="status">
    if game.book.is_complete() {
      <Victory/>
    } else {
      <Icon name={icons.hard_hat}/>
      if hint(game.book) is some(nudge) {
        <p class="hint">{nudge}<WildScores/></p>
      } else {
        <p>
          {if game.here is :level(level) { advice(level) } else { wild_advice }}
          <WildScores/>
        </p>
      }
    }
  </div>
}

view Victory() {
  <Stars count={game.here.stars(game.book.score())}/>
  <p><strong>"Every chamber visited, in {game.book.score().with_noun("shove")}!"</strong></p>
  if game.here is :wild(code) {
    <p class="more"><WildScores/></p>
    <button class="primary offer" on.click={enter(:wild(game.new_code(code.size)))}>
      "Another mine"<Icon name={icons.arrow_right}/>
    </button>
  } else if game.next_level is some(next) {
    <button class="primary" on.click={enter(:level(next))}>
      "Next mine"<Icon name={icons.arrow_right}/>
    </button>
  } else {
    <p class="more">"That's all {Level.all.size} mines. The mountain is yours."</p>
    <TodaysMine class="offer" on.choose={enter(:wild(value))}/>
  }
}

fn enter(id: MineId) {
  game.enter(id)
  Window.focus("shove")
}

// A wild mine's scores are shown in the mine itself, since the list may no longer have it.
view WildScores() {
  if game.here is :wild(_) and game.progress.best(game.here) is some(best) {
    <small class="scores">"Best: "<Scores id={game.here} best={best}/></small>
  }
}

// A mine's best score, and its first if that's another.
pub view Scores(id: MineId, best: Int) {
  <Stars count={id.stars(best)}/>" {best.with_noun("shove")}"
  if game.progress.first(id) is some(first) and first != best { ", first score {first}" }
}

pub view Stars(count: Int) {
  <span class="stars" role="img" aria-label="{count} of 3 stars">
    for star in 1..=3 { <span class.earned={star <= count}>"★"</span> }
  </span>
}
