// The clipboard in play, with the order, how each of its items stands, and Wrap it.
import ./clipboard { Foot, ItemList, ListedItem, Note, Sheet }
import ./game
import ./help { Rules }
import ./ledger
import ./links { CopyLink }
import ./order_book
import ./orders { Order }
import ./shipping_label { StarRow }
import ./wording

// The first few lists are short, which leaves room to teach the rules.
const teaching_orders = 3

pub view PackingList(order: Order, on.clock_out) {
  // The twelve are one series, and the player's own orders are another.
  live is_own = not order_book.all.has(order)
  live series = if @is_own { ledger.own } else { order_book.all }

  place = @series.find(order) else return

  <Sheet
    aria-label="Packing list"
    count="{if @is_own { "Your order" } else { "Order" }} {place + 1} of {@series.size}"
    roll_inches={order.roll_inches}
    title={order.title}
    is_own_title={@is_own}
  >
    <Note>{order.note}</Note>
    if @is_own { <CopyLink class="share small" order={order}/> }
    <ItemList>
      for index, piece in game.load.pieces key piece.item.name {
        <ListedItem piece={piece} index={index}/>
      }
    </ItemList>
    if not @is_own and place < teaching_orders { <aside><Rules/></aside> }
    if ledger.progress.best_score(order) is some(spare) { <Best order={order} spare={spare}/> }
    <Foot>
      view verdict() { <Verdict order={order}/> }
      <Actions next={@series.get(place + 1)} on.clock_out={on.clock_out()}/>
    </Foot>
  </Sheet>
}

view Verdict(order: Order) {
  <p class="verdict" role="status">
    match game.phase {
      :packing => "{wording.verdict(game.report)}"
      :spinning(_) => "Stand clear of the turntable."
      :wrapped => "{wording.outcome(game.report.spare, order.foreman_spare())}"
    }
  </p>
}

view Best(order: Order, spare: Int) {
  <p class="best">
    <span>"Your best: {wording.inches(spare)}"</span>
    <StarRow stars={order.stars_for(spare)}/>
    <button class="link" on.click={game.restore_best()}>"Put it back"</button>
  </p>
}

view Actions(next: Order?, on.clock_out) {
  if game.phase == :wrapped {
    <button on.click={game.repack()}>"Repack"</button>
    if next is some(order) {
      <button class="primary" on.click={game.open(order)}>"Next order"</button>
    } else {
      <button class="primary" on.click={on.clock_out()}>"Clock out"</button>
    }
  } else {
    <button class="primary" disabled={not game.can_wrap} on.click={game.wrap()}>"Wrap it"</button>
  }
}
