import icons { Icon }
import widgets/dialog
import widgets/toasts
import ../address
import ../code { Code }
import ../copier { Copier }
import ../game
import ../share { share_text }

pub view ShareButton(code: Code) {
  var uncopied: Text? = none

  action share() {
    skip if running

    text = share_text(code, game.progress.first(:wild(code)), address.link_to(code))
    if await Copier.write(text) is :copied {
      toasts.show("Link copied.", duration: 3s)
    } else {
      @uncopied = text
    }
  }

  <button class="ghost icon" aria-label="Share" data-tip="Share this mine" on.click={share()}>
    <Icon name={icons.share_2}/>
  </button>
  if @uncopied is some(text) {
    <dialog.Dialog aria-label="Copy by hand" on.close={@uncopied = none}>
      <header>
        <h2>"Share {code.name()}"</h2>
        <button class="ghost" on.click={@uncopied = none}>"Close"</button>
      </header>
      <label>
        "This browser wouldn't copy it, so please copy this by hand."
        <textarea readonly autofocus value={text}></textarea>
      </label>
    </dialog.Dialog>
  }
}
