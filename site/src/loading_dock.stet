// All the orders, each shown as its best wrap if it has one, with the totals for the shift.
import widgets/dialog { Dialog }
import ./drawing
import ./game
import ./item_art { ItemArt }
import ./load { Load }
import ./order_book
import ./orders { Order }
import ./saves
import ./shipping_label { StarRow }
import ./wording

pub view LoadingDock(on.close) {
  live totals = saves.saved.totals(order_book.all)
  live count = order_book.all.size

  fn choose(index: Int) {
    if index != game.order_index { game.open(index) }
    on.close()
  }

  <Dialog class="dock" aria-label="Loading dock" on.close={on.close()}>
    <header>
      <hgroup>
        <h2>
          if @totals.shipped == @count { "That's a wrap!" } else { "Loading dock" }
        </h2>
        <p class="totals">
          "{@totals.shipped} of {@count} shipped · {@totals.stars} of {3 * @count} stars · "
          "{wording.inches(@totals.spare)} of film saved"
        </p>
      </hgroup>
      <button on.click={on.close()}>"Close"</button>
    </header>
    <div class="bays">
      for index, order in order_book.all {
        <button class="plain bay" aria-current={index == game.order_index} on.click={choose(index)}>
          <Bay order={order} number={index + 1}/>
        </button>
      }
    </div>
  </Dialog>
}

view Bay(order: Order, number: Int) {
  live best = saves.saved.best_load(order)

  <Thumbnail
    order={order}
    load={@best else saves.saved.draft(order)}
    is_wrapped={@best is not none}
  />
  <strong>"{number}. {order.title} "</strong>
  if saves.saved.best_score(order) is some(spare) {
    <span><StarRow stars={order.stars_for(spare)}/>" {wording.inches(spare)}"</span>
  } else {
    <span class="muted">"Waiting"</span>
  }
}

// A wrapped load is small enough to be shown close up.
view Thumbnail(order: Order, load: Load, is_wrapped: Bool) {
  live close_up = "{load.middle().x - 640} {load.middle().y - 640} 1280 1280"

  <svg
    viewBox={if is_wrapped { @close_up } else { "-760 -760 1520 1520" }}
    class.waiting={not is_wrapped}
    aria-hidden="true"
  >
    for index, piece in load.pieces key piece.item.name {
      <g transform={drawing.placement(piece.pose)}><ItemArt item={piece.item} index={index}/></g>
    }
    if is_wrapped {
      <polygon class="film" points={drawing.film_polygon(order.inspect(load).path)}/>
    }
  </svg>
}
