// The clipboard, with the order and how each of its items stands.
import ./game
import ./help { Rules }
import ./item_art { ItemArt }
import ./order_book
import ./pieces { Piece }
import ./saves
import ./shipping_label { StarRow }
import ./wording

// The first few lists are short, which leaves room to teach the rules.
const teaching_orders = 3

pub view PackingList(on.clock_out) {
  <section class="clipboard light" aria-label="Packing list">
    <p class="particulars">
      <span>"Order {game.order_index + 1} of {order_book.all.size}"</span>
      <span>"Film: {wording.yards(game.order.roll_inches)}"</span>
    </p>
    <h2>{game.order.title}</h2>
    <p class="note">{game.order.note}</p>
    <ul>
      for index, piece in game.load.pieces key piece.item.name {
        <Entry piece={piece} index={index}/>
      }
    </ul>
    if game.order_index < teaching_orders { <aside><Rules/></aside> }
    if saves.saved.best_score(game.order) is some(spare) { <Best spare={spare}/> }
    <footer>
      <p class="verdict" role="status">
        match game.phase {
          :packing => "{wording.verdict(game.report)}"
          :spinning(_) => "Stand clear of the turntable."
          :wrapped => "{wording.outcome(game.report.spare, game.order.foreman_spare())}"
        }
      </p>
      <Actions on.clock_out={on.clock_out()}/>
    </footer>
  </section>
}

view Best(spare: Int) {
  <p class="best">
    <span>"Your best: {wording.inches(spare)}"</span>
    <StarRow stars={game.order.stars_for(spare)}/>
    <button class="link" on.click={game.restore_best()}>"Put it back"</button>
  </p>
}

view Actions(on.clock_out) {
  live next = game.order_index + 1

  <div class="actions">
    if game.phase == :wrapped {
      <button on.click={game.repack()}>"Repack"</button>
      if @next < order_book.all.size {
        <button class="primary" on.click={game.open(@next)}>"Next order"</button>
      } else {
        <button class="primary" on.click={on.clock_out()}>"Clock out"</button>
      }
    } else {
      <button class="primary" disabled={not game.can_wrap} on.click={game.wrap()}>"Wrap it"</button>
    }
  </div>
}

view Entry(piece: Piece, index: Int) {
  live reach = piece.item.shape.radius()
  live bare = piece.sharp_corners.count(corner => game.report.bare_corners.has(corner))

  <li class.selected={game.selected == index}>
    <svg viewBox="{-@reach} {-@reach} {2 * @reach} {2 * @reach}" aria-hidden="true">
      <ItemArt item={piece.item} index={index}/>
    </svg>
    <span class="name">"{piece.item.name} "</span>
    if game.report.is_loose(piece) {
      <span class="stamp fault">"Loose"</span>
    } else if @bare > 0 {
      <span class="stamp fault">{@bare.with_noun("bare corner")}</span>
    } else if piece.item.is_wobbly {
      <span class="stamp">"Held"</span>
    } else if piece.sharp_corners.is_empty() {
      <span class="stamp steady">"Steady"</span>
    } else {
      <span class="stamp">"Buried"</span>
    }
  </li>
}
