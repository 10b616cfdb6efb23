// Hints: the foreman chalks a place for each item, with a ring on each of its sharp corners.
import ./drawing
import ./items { half }
import ./orders { Order }
import ./pieces { Piece }

pub view ChalkMarks(order: Order, count: Int) {
  live layout = order.foreman_load()

  for piece in @layout.pieces[..count] key piece.item.name { <Mark piece={piece}/> }
}

view Mark(piece: Piece) {
  // The middle of an L is in its hollow, so its name goes along its foot.
  name_y = if piece.item.shape is :ell(_, depth, arm) { half(depth) - half(arm) } else { 0 }
  flip = drawing.name_flip(piece.pose)

  <g class="chalk">
    <polygon points={drawing.polygon(piece.outline)}/>
    for i, corner in piece.sharp_corners key i { <circle cx={corner.x} cy={corner.y} r="20"/> }
    <text
      transform="{drawing.placement(piece.pose)} translate(0 {name_y}) rotate({flip})"
      dy="0.3em"
    >
      {piece.item.name}
    </text>
  </g>
}
