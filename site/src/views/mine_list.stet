// The dialog for choosing a mine. None of them is locked.
import widgets/dialog
import ../game
import ../jewels { Jewel }
import ../levels { Level }
import ../mine_id { MineId }
import ../rules/logbook { Logbook }
import ../shapes/rock
import ../shapes/track { all_rails }
import ./paint { Tinted }
import ./score { Scores }
import ./wild_mines { CodeField, NewMine, TodaysMine }

pub view MineList(on.close) {
  fn choose(id: MineId) {
    game.enter(id)
    on.close()
  }

  <dialog.Dialog class="mine-list" aria-label="Mines" on.close={on.close()}>
    <header>
      <h2>"Choose a mine"</h2>
      <button class="ghost" on.click={on.close()}>"Close"</button>
    </header>
    <div class="mines">
      for level in Level.all {
        <Tile
          class="mine-{level.name}"
          id={:level(level)}
          autofocus={game.here == :level(level)}
          on.click={choose(:level(level))}
        />
      }
    </div>
    <h3>"Wild mines"</h3>
    <div class="ways-in">
      <TodaysMine autofocus={game.here is :wild(_)} on.choose={choose(:wild(value))}/>
      <NewMine on.choose={choose(:wild(value))}/>
      <CodeField on.choose={choose(:wild(value))}/>
    </div>
    <div class="mines recent">
      for code in game.progress.recent() key code.name() {
        <Tile id={:wild(code)} on.click={choose(:wild(code))}/>
      }
    </div>
  </dialog.Dialog>
}

view Tile(id: MineId, ...button) {
  live book = game.progress.logbook(id)

  <button class="plain mine" class.current={id == game.here} ...>
    <Sketch book={@book}/>
    <strong>{id.heading()}</strong>
    <small>
      if game.progress.best(id) is some(best) {
        <Scores id={id} best={best}/>
      } else if id is :wild(_) {
        found = id.chambers() - @book.missing_gems().size
        "{found} of {id.chambers()} chambers, {@book.score().with_noun("shove")}"
      } else {
        "{id.chambers()} chambers"
      }
    </small>
  </button>
}

view Sketch(book: Logbook) {
  live size = rock.map_size(book.mine.maze)

  <svg viewBox="60 100 {@size.x - 90.0} {@size.y - 110.0}" aria-hidden="true">
    <path d={all_rails(book.mine.maze)}/>
    for i, gem in book.mine.gems {
      place = book.mine.maze.places[gem.chamber]
      <Tinted tint={Jewel.all[i].color()}>
        <circle
          class.lit={book.has_visited(gem.chamber)}
          cx={place.x}
          cy={place.y}
          r={@size.y / 20.0}
        />
      </Tinted>
    }
  </svg>
}
