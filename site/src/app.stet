import ./game
import ./packing_list { PackingList }
import ./stage { Stage }
import ./tape { Tape }

view Page() {
  <main class="dark">
    <header><h1><small>"The last of "</small>"the wrap"</h1></header>
    <div class="floor">
      <Tape order={game.order} spare={game.report.spare}/>
      <div class="bay"><Stage/></div>
    </div>
    <PackingList/>
  </main>
}
