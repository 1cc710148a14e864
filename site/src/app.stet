import widgets/dialog
import widgets/toasts
import widgets/tooltips
import ./copier { BrowserCopier, Copier }
import ./keys
import ./views/map { MineMap }
import ./views/messages { Messages }
import ./views/panel { Panel }
import ./views/score { Notice }
import ./views/top_bar { TopBar }
import ./game
import ./progress { Progress }
import ./shapes/rock { map_size }

with Copier = BrowserCopier {}

// No control wipes a dial without asking first.
claim before Progress.start_over(_, _) { dialog.confirm returned true }

view Page() {
  live map = map_size(game.mine.maze)

  <div class="game dark" on.keydown={keys.press(event)}>
    <TopBar/>
    <main style.--map-height-per-width={@map.y / @map.x}>
      <div class="stage">
        <div class="viewport">
          <keys.ZoomKeyRelay key={game.here.name()}><MineMap/></keys.ZoomKeyRelay>
          <Messages/>
        </div>
        <Notice/>
      </div>
      <Panel/>
    </main>
    <dialog.ConfirmDialog/>
    <toasts.ToastList/>
    <tooltips.Tooltips/>
  </div>
}
