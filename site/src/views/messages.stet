// Tells the player what a damaged save has cost them, or that a link led to no mine.
import icons { Icon }
import ../game
import ../save

pub view Messages() {
  <div class="messages">
    if game.had_bad_link {
      <Message class="bad-link" on.dismiss={game.dismiss_bad_link()}>
        "The link's code isn't a mine. A code looks like M-42."
      </Message>
    }
    if save.progress.damage_message() is some(words) {
      <Message class="damage" on.dismiss={save.dismiss_damage()}>{words}</Message>
    }
    if save.progress.unread_part_message() is some(words) {
      <Message class="unread" on.dismiss={save.dismiss_unread_part()}>{words}</Message>
    }
  </div>
}

view Message(children: view(), on.dismiss, ...div) {
  <div role="alert" ...>
    <p>children()</p>
    <button class="ghost icon" aria-label="Dismiss" on.click={on.dismiss()}>
      <Icon name={icons.x}/>
    </button>
  </div>
}
