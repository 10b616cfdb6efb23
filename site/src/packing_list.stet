// The clipboard, with the order and how each of its items stands.
import ./game
import ./help { Rules }
import ./item_art { ItemArt }
import ./links { CopyLink }
import ./order_book
import ./orders { Order }
import ./pieces { Piece }
import ./saves
import ./shipping_label { StarRow }
import ./wording

// The first few lists are short, which leaves room to teach the rules.
const teaching_orders = 3

pub view PackingList(on.clock_out) {
  // The twelve are one series, and the player's own orders are another.
  live is_own = not order_book.all.has(game.order)
  live series = if @is_own { saves.own } else { order_book.all }

  place = @series.find(game.order) else return
  <section class="clipboard light" aria-label="Packing list">
    <p class="particulars">
      <span>
        if @is_own { "Your order" } else { "Order" }
        " {place + 1} of {@series.size}"
      </span>
      <span>"Film: {wording.yards(game.order.roll_inches)}"</span>
    </p>
    <h2 class.own={@is_own}>{game.order.title}</h2>
    <p class="note">{game.order.note}</p>
    if @is_own { <CopyLink class="share small" order={game.order}/> }
    <ul>
      for index, piece in game.load.pieces key piece.item.name {
        <Entry piece={piece} index={index}/>
      }
    </ul>
    if not @is_own and place < teaching_orders { <aside><Rules/></aside> }
    if saves.saved.best_score(game.order) is some(spare) { <Best spare={spare}/> }
    <footer>
      <p class="verdict" role="status">
        match game.phase {
          :packing => "{wording.verdict(game.report)}"
          :spinning(_) => "Stand clear of the turntable."
          :wrapped => "{wording.outcome(game.report.spare, game.order.foreman_spare())}"
        }
      </p>
      <Actions next={@series.get(place + 1)} on.clock_out={on.clock_out()}/>
    </footer>
  </section>
}

view Best(spare: Int) {
  <p class="best">
    <span>"Your best: {wording.inches(spare)}"</span>
    <StarRow stars={game.order.stars_for(spare)}/>
    <button class="link" on.click={game.restore_best()}>"Put it back"</button>
  </p>
}

view Actions(next: Order?, on.clock_out) {
  <div class="actions">
    if game.phase == :wrapped {
      <button on.click={game.repack()}>"Repack"</button>
      if next is some(order) {
        <button class="primary" on.click={game.open(order)}>"Next order"</button>
      } else {
        <button class="primary" on.click={on.clock_out()}>"Clock out"</button>
      }
    } else {
      <button class="primary" disabled={not game.can_wrap} on.click={game.wrap()}>"Wrap it"</button>
    }
  </div>
}

view Entry(piece: Piece, index: Int) {
  live reach = piece.item.shape.radius()
  live bare = piece.sharp_corners.count(corner => game.report.bare_corners.has(corner))

  <li class.selected={game.selected == index}>
    <svg viewBox="{-@reach} {-@reach} {2 * @reach} {2 * @reach}" aria-hidden="true">
      <ItemArt item={piece.item} index={index}/>
    </svg>
    <span class="name">"{piece.item.name} "</span>
    if game.report.is_loose(piece) {
      <span class="stamp fault">"Loose"</span>
    } else if @bare > 0 {
      <span class="stamp fault">{@bare.with_noun("bare corner")}</span>
    } else if piece.item.is_wobbly {
      <span class="stamp">"Held"</span>
    } else if piece.sharp_corners.is_empty() {
      <span class="stamp steady">"Steady"</span>
    } else {
      <span class="stamp">"Buried"</span>
    }
  </li>
}
