import ./levels { Level }
import ./views/map { MineMap }

view Page() {
  <div class="game dark">
    <header><h1>"The Cart Chooses"</h1></header>
    <main>
      <div class="stage"><MineMap mine={Level.first_shift.mine()}/></div>
    </main>
  </div>
}
