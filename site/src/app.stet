import ./game
import ./views/map { MineMap }
import ./views/panel { Panel }

view Page() {
  <div class="game dark">
    <header><h1>"The Cart Chooses"</h1></header>
    <main>
      <div class="stage"><MineMap/></div>
      <Panel/>
    </main>
  </div>
}
