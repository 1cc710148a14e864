// Tells the player what a damaged save has cost them, or that a link led to no mine.
import icons { Icon }
import ../game
import ../mine_id { MineId }

pub view Messages() {
  <div class="messages">
    if game.had_bad_link {
      <Message class="bad-link" on.dismiss={game.dismiss_bad_link()}>
        "The link's code isn't a mine. A code looks like M-42."
      </Message>
    }
    if not game.damaged.is_empty() {
      <Message class="damage" on.dismiss={game.dismiss_damage()}>
        if game.was_all_lost {
          "The save couldn't be read, so every mine starts afresh."
        } else {
          {wording(game.damaged)}
        }
      </Message>
    }
    if game.was_partly_unread {
      <Message class="unread" on.dismiss={game.dismiss_unread_part()}>
        "Part of the save couldn't be read, so some progress may be missing."
      </Message>
    }
  </div>
}

view Message(children: view(), on.dismiss, ...div) {
  <div role="alert" ...>
    <p>children()</p>
    <button class="ghost icon" aria-label="Dismiss" on.click={on.dismiss()}>
      <Icon name={icons.x}/>
    </button>
  </div>
}

fn wording(damaged: [MineId]) -> Text {
  var titles = damaged.map(id => id.title())
  last = titles.pop() else panic("there's no message without damage")
  if titles.is_empty() {
    "The save for {last} was damaged, so that mine starts afresh."
  } else {
    "The saves for {titles.join(", ")} and {last} were damaged, so those mines start afresh."
  }
}

expect wording([:level(:first_shift), :level(:pay_dirt), :level(:fools_gold)])
  == "The saves for First Shift, Pay Dirt and Fool's Gold were damaged, so those mines start afresh."
