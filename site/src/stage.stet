// The pallet and its load, seen from above.
import ./drawing
import ./film_art
import ./game
import ./item_art { ItemArt }
import ./pieces { Piece }
import ./scenery

// The stage shows at least this many ticks each way from the pallet's middle.
const view_reach = 770

pub view Stage() {
  <svg
    id="stage"
    viewBox="{-view_reach} {-view_reach} {2 * view_reach} {2 * view_reach}"
    role="group"
    aria-label="The pallet"
  >
    <scenery.Turntable/>
    <scenery.Pallet/>
    <g class="shadows">
      for piece in game.load.pieces key piece.item.name {
        <polygon points={drawing.polygon(piece.outline)}/>
      }
    </g>
    for index, piece in game.load.pieces key piece.item.name {
      <Cargo piece={piece} index={index}/>
    }
    <film_art.Band path={game.report.path} roll={game.order.roll()}/>
  </svg>
}

view Cargo(piece: Piece, index: Int) {
  <g
    class="piece"
    role="img"
    aria-label={piece.item.name}
    transform={drawing.placement(piece.pose)}
  >
    <ItemArt item={piece.item} index={index}/>
  </g>
}
