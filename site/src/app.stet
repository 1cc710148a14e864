import widgets/dialog
import widgets/tooltips
import ./views/map { MineMap }
import ./views/panel { Panel }
import ./views/score { Notice }
import ./views/top_bar { TopBar }

view Page() {
  <div class="game dark">
    <TopBar/>
    <main>
      <div class="stage">
        <div class="viewport"><MineMap/></div>
        <Notice/>
      </div>
      <Panel/>
    </main>
    <dialog.ConfirmDialog/>
    <tooltips.Tooltips/>
  </div>
}
