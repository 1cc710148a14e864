// Tells the player which mines a damaged save has cost them, or that a link led to no mine.
import icons { Icon }
import ../game
import ../levels { Level }

pub view Messages() {
  <div class="messages">
    if game.had_bad_link {
      <Message class="bad-link" on.dismiss={game.dismiss_bad_link()}>
        "The link's code isn't a mine. A code looks like M-42."
      </Message>
    }
    if not game.damaged_levels.is_empty() {
      <Message class="damage" on.dismiss={game.dismiss_damage()}>
        {wording(game.damaged_levels)}
      </Message>
    }
  </div>
}

view Message(children: view(), on.dismiss, ...div) {
  <div role="alert" ...>
    <p>children()</p>
    <button class="ghost icon" aria-label="Dismiss" on.click={on.dismiss()}>
      <Icon name={icons.x}/>
    </button>
  </div>
}

fn wording(damaged: [Level]) -> Text {
  if damaged.size == Level.all.size {
    return "The save couldn't be read, so every mine starts afresh."
  }

  var titles = damaged.map(level => level.title)
  last = titles.pop() else panic("there's no message without damage")
  if titles.is_empty() {
    "The save for {last} was damaged, so that mine starts afresh."
  } else {
    "The saves for {titles.join(", ")} and {last} were damaged, so those mines start afresh."
  }
}

expect wording([:first_shift, :pay_dirt, :fools_gold])
  == "The saves for First Shift, Pay Dirt and Fool's Gold were damaged, so those mines start afresh."
