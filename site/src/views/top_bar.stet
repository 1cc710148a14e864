import icons { Icon }
import widgets/dialog
import ../game
import ../sound
import ./help { Help }
import ./mine_list { MineList }
import ./score { Tally }
import ./share_button { ShareButton }

pub view TopBar() {
  var is_choosing_mine = false
  var shows_help = false
  live muting = if sound.is_on { "Mute" } else { "Unmute" }

  <header>
    <h1>"The Cart Chooses"</h1>
    <button class="level" aria-haspopup="dialog" on.click={@is_choosing_mine = true}>
      {game.here.heading()}
      <Icon name={icons.chevron_down}/>
    </button>
    <div class="score"><Tally/></div>
    <div class="tools">
      if game.here is :wild(code) { <ShareButton code={code}/> }
      <button
        class="ghost icon"
        aria-label="Start over"
        data-tip="Start this mine over"
        disabled={game.book.bands.is_empty()}
        on.click={await start_over()}
      >
        <Icon name={icons.rotate_ccw}/>
      </button>
      <button class="ghost icon" aria-label={@muting} data-tip={@muting} on.click={sound.toggle()}>
        <Icon name={if sound.is_on { icons.volume_2 } else { icons.volume_x }}/>
      </button>
      <button
        class="ghost icon"
        aria-label="Help"
        data-tip="How to play"
        on.click={@shows_help = true}
      >
        <Icon name={icons.circle_question_mark}/>
      </button>
    </div>
  </header>
  if @shows_help { <Help on.close={@shows_help = false}/> }
  if @is_choosing_mine { <MineList on.close={@is_choosing_mine = false}/> }
}

fn start_over() {
  var detail = "The dial's colors are wiped and the chambers go dark. Your best score is kept."
  if game.here is :wild(_) { detail.add(" No shove is taken off your first score.") }
  if await dialog.confirm("Start this mine over?", detail: detail, accept: "Wipe the dial") {
    game.start_over()
  }
}
