// A dialog of loads to choose from by their pictures, as both Orders and Start afresh are.
import widgets/dialog { Dialog }
import ./drawing
import ./item_art { ItemArt }
import ./load { Load }
import ./orders { Order }
import ./scenery

// `summary` goes under the heading, and `tools` beside Close.
pub view Gallery(
  label: Str,
  heading: Str,
  summary: view(),
  tools: view(),
  children: view(),
  on.close,
) {
  <Dialog class="dock" aria-label={label} on.close={on.close()}>
    <header>
      <hgroup>
        <h2>{heading}</h2>
        summary()
      </hgroup>
      <button on.click={on.close()}>"Close"</button>
      tools()
    </header>
    children()
  </Dialog>
}

pub view Bays(children: view()) { <div class="bays">children()</div> }

// Its children are a picture, and then a title in `<strong>`.
pub view Bay(children: view(), ...button) {<button ... class="plain bay">children()</button>}

pub view EmptyPallet() {
  <svg viewBox="-900 -900 1800 1800" aria-hidden="true"><scenery.Pallet/></svg>
}

pub view Thumbnail(order: Order, load: Load, is_wrapped: Bool) {
  <svg
    viewBox={if is_wrapped { close_up(load) } else { "-760 -760 1520 1520" }}
    class.waiting={not is_wrapped}
    aria-hidden="true"
  >
    for index, piece in load.pieces key piece.item.name {
      <g transform={drawing.placement(piece.pose)}><ItemArt item={piece.item} index={index}/></g>
    }
    if is_wrapped {
      <polygon class="film" points={drawing.film_polygon(order.inspect(load).path)}/>
    }
  </svg>
}

// A wrapped load is shown close up, unless it's too long for that.
fn close_up(load: Load) -> Text {
  middle = load.middle()
  var reach = 640
  for corner in load.corners() {
    reach = max(reach, max((corner.x - middle.x).abs(), (corner.y - middle.y).abs()))
  }

  "{middle.x - reach} {middle.y - reach} {2 * reach} {2 * reach}"
}
