// All the orders, each shown as its best wrap if it has one, with the totals for the shift.
import icons { Icon }
import widgets/dialog { Dialog }
import ./drawing
import ./game
import ./item_art { ItemArt }
import ./ledger
import ./links { CopyLink }
import ./load { Load }
import ./order_book
import ./orders { Order }
import ./rename_form { RenameForm }
import ./scenery
import ./shelf
import ./shelving
import ./shipping_label { StarRow }
import ./wording

pub view LoadingDock(on.close) {
  live totals = ledger.progress.totals(order_book.all)
  live count = order_book.all.size

  fn choose(order: Order) {
    if order != game.order { game.open(order) }
    on.close()
  }

  fn write() {
    game.open_bench()
    on.close()
  }

  <Dialog class="dock" aria-label="Loading dock" on.close={on.close()}>
    <header>
      <hgroup>
        <h2>
          if @totals.shipped == @count { "That's a wrap!" } else { "Loading dock" }
        </h2>
        <p class="totals">
          "{@totals.shipped} of {@count} shipped · {@totals.stars} of {3 * @count} stars · "
          "{wording.inches(@totals.spare)} of film saved"
        </p>
      </hgroup>
      <button on.click={on.close()}>"Close"</button>
      <button class="primary write" on.click={write()}>
        <Icon name={icons.pencil_ruler}/>"Write an order"
      </button>
    </header>
    <div class="bays">
      for index, order in order_book.all {
        <Bay order={order} number={index + 1} on.choose={choose(order)}/>
      }
    </div>
    <section class="own" aria-label="Your orders" tabindex="-1">
      <h2>"Your orders " <small>"{ledger.own.size} of {shelf.max_orders}"</small></h2>
      if ledger.own.is_empty() {
        <p class="muted">"Orders that you write, or open from a friend's link, are kept here."</p>
      }
      <div class="bays">
        for index, order in ledger.own {
          <div role="group" aria-label={wording.one_line(order.title)}>
            <Bay order={order} number={index + 1} on.choose={choose(order)}/>
            <OwnActions order={order}/>
          </div>
        }
      </div>
    </section>
  </Dialog>
}

// What the bench can start from: nothing, or any order's load as it stands.
pub view FreshStart(on.close) {
  fn choose(load: Load) {
    game.rework(load)
    on.close()
  }

  <Dialog class="dock" aria-label="Start afresh" on.close={on.close()}>
    <header>
      <hgroup>
        <h2>"Start afresh"</h2>
        <p>"Clear the bench, or copy an order's load as it stands. You can undo this."</p>
      </hgroup>
      <button on.click={on.close()}>"Close"</button>
    </header>
    <div class="bays">
      <button class="plain bay" on.click={choose(Load.empty())}>
        <svg viewBox="-900 -900 1800 1800" aria-hidden="true"><scenery.Pallet/></svg>
        <strong>"Empty pallet"</strong>
      </button>
      for order in order_book.all + ledger.own {
        <button class="plain bay" on.click={choose(ledger.progress.draft(order))}>
          <Thumbnail order={order} load={ledger.progress.draft(order)} is_wrapped={false}/>
          <strong>{wording.one_line(order.title)}</strong>
        </button>
      }
    </div>
  </Dialog>
}

view Bay(order: Order, number: Int, on.choose) {
  live best = ledger.progress.best_load(order)

  <button class="plain bay" aria-current={order == game.order} on.click={on.choose()}>
    <Thumbnail
      order={order}
      load={@best else ledger.progress.draft(order)}
      is_wrapped={@best is not none}
    />
    <strong>"{number}. {wording.one_line(order.title)} "</strong>
    if ledger.progress.best_score(order) is some(spare) {
      <span><StarRow stars={order.stars_for(spare)}/>" {wording.inches(spare)}"</span>
    } else {
      <span class="muted">"Waiting"</span>
    }
  </button>
}

view OwnActions(order: Order) {
  var is_renaming = false
  live title = wording.one_line(order.title)

  fn ask_to_delete() {
    is_sure = await dialog.confirm(
      "Delete “{@title}”?",
      detail: "Your draft and your best go with it.",
      accept: "Delete",
      is_destructive: true,
    )
    if is_sure { shelving.delete(order.id) }
  }

  <div class="own-actions">
    <CopyLink class="ghost small" order={order}/>
    <button class="ghost small" aria-label="Rename {@title}" on.click={@is_renaming = true}>
      <Icon name={icons.pencil}/>
      "Rename"
    </button>
    <button class="ghost small" aria-label="Delete {@title}" on.click={await ask_to_delete()}>
      <Icon name={icons.trash_2}/>
      "Delete"
    </button>
    if @is_renaming {
      <RenameForm order={order} on.close={@is_renaming = false}/>
    }
  </div>
}

view Thumbnail(order: Order, load: Load, is_wrapped: Bool) {
  <svg
    viewBox={if is_wrapped { close_up(load) } else { "-760 -760 1520 1520" }}
    class.waiting={not is_wrapped}
    aria-hidden="true"
  >
    for index, piece in load.pieces key piece.item.name {
      <g transform={drawing.placement(piece.pose)}><ItemArt item={piece.item} index={index}/></g>
    }
    if is_wrapped {
      <polygon class="film" points={drawing.film_polygon(order.inspect(load).path)}/>
    }
  </svg>
}

// A wrapped load is shown close up, unless it's too long for that.
fn close_up(load: Load) -> Text {
  middle = load.middle()
  var reach = 640
  for corner in load.corners() {
    reach = max(reach, max((corner.x - middle.x).abs(), (corner.y - middle.y).abs()))
  }

  "{middle.x - reach} {middle.y - reach} {2 * reach} {2 * reach}"
}
