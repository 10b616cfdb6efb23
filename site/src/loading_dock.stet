// All the orders, each shown as its best wrap if it has one, with the totals for the shift.
import icons { Icon }
import widgets/dialog
import ./gallery { Bay, Bays, Gallery, Thumbnail }
import ./game
import ./ledger
import ./links { CopyLink }
import ./order_book
import ./orders { Order }
import ./rename_form { RenameForm }
import ./shelf
import ./shelving
import ./shipping_label { StarRow }
import ./wording

pub view LoadingDock(on.close) {
  live totals = ledger.progress.totals(order_book.all)
  live count = order_book.all.size

  fn choose(order: Order) {
    if order != game.order { game.open(order) }
    on.close()
  }

  fn write() {
    game.open_bench()
    on.close()
  }

  <Gallery
    label="Loading dock"
    heading={if @totals.shipped == @count { "That's a wrap!" } else { "Loading dock" }}
    on.close={on.close()}
  >
    view summary() {
      <p class="totals">
        "{@totals.shipped} of {@count} shipped · {@totals.stars} of {3 * @count} stars · "
        "{wording.inches(@totals.spare)} of film saved"
      </p>
    }
    view tools() {
      <button class="primary" on.click={write()}>
        <Icon name={icons.pencil_ruler}/>"Write an order"
      </button>
    }
    <Bays>
      for index, order in order_book.all {
        <OrderBay order={order} number={index + 1} on.choose={choose(order)}/>
      }
    </Bays>
    <section class="own" aria-label="Your orders" tabindex="-1">
      <h2>"Your orders " <small>"{ledger.own.size} of {shelf.max_orders}"</small></h2>
      if ledger.own.is_empty() {
        <p class="muted">"Orders that you write, or open from a friend's link, are kept here."</p>
      }
      <Bays>
        for index, order in ledger.own {
          <div role="group" aria-label={order.title}>
            <OrderBay order={order} number={index + 1} on.choose={choose(order)}/>
            <OwnActions order={order}/>
          </div>
        }
      </Bays>
    </section>
  </Gallery>
}

view OrderBay(order: Order, number: Int, on.choose) {
  live best = ledger.progress.best_load(order)

  <Bay aria-current={order == game.order} on.click={on.choose()}>
    <Thumbnail
      order={order}
      load={@best else ledger.progress.draft(order)}
      is_wrapped={@best is not none}
    />
    <strong>"{number}. {order.title} "</strong>
    if ledger.progress.best_score(order) is some(spare) {
      <span><StarRow stars={order.stars_for(spare)}/>" {wording.inches(spare)}"</span>
    } else {
      <span class="muted">"Waiting"</span>
    }
  </Bay>
}

view OwnActions(order: Order) {
  var is_renaming = false

  fn ask_to_delete() {
    is_sure = await dialog.confirm(
      "Delete “{order.title}”?",
      detail: "Your draft and your best go with it.",
      accept: "Delete",
      is_destructive: true,
    )
    if is_sure { shelving.delete(order.id) }
  }

  <div class="own-actions">
    <CopyLink class="ghost small" order={order}/>
    <button class="ghost small" aria-label="Rename {order.title}" on.click={@is_renaming = true}>
      <Icon name={icons.pencil}/>
      "Rename"
    </button>
    <button class="ghost small" aria-label="Delete {order.title}" on.click={await ask_to_delete()}>
      <Icon name={icons.trash_2}/>
      "Delete"
    </button>
    if @is_renaming {
      <RenameForm order={order} on.close={@is_renaming = false}/>
    }
  </div>
}
