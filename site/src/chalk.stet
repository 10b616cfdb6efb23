// Hints: the foreman chalks a place for each item, with a ring on each of its sharp corners.
import ./drawing
import ./items { Item, half }
import ./orders { Order }
import ./pieces { Piece, Pose }

pub view ChalkMarks(order: Order, count: Int) {
  live layout = order.foreman_load()

  for piece in @layout.pieces[..count] key piece.item.name { <Mark piece={piece}/> }
}

view Mark(piece: Piece) {
  <g class="chalk">
    <polygon points={drawing.polygon(piece.outline)}/>
    for i, corner in piece.sharp_corners key i { <circle cx={corner.x} cy={corner.y} r="20"/> }
  </g>
}

// The names are apart from their marks, so that they can be drawn above the film and the spikes.
pub view ChalkNames(order: Order, count: Int) {
  for index, item in order.items[..count] key item.name {
    <Name item={item} pose={order.foreman[index]}/>
  }
}

// The wide, dark stroke goes behind the letters, and hides whatever they cross.
view Name(item: Item, pose: Pose) {
  // The middle of an L is in its hollow, so its name goes along its foot.
  y = if item.shape is :ell(_, depth, arm) { half(depth) - half(arm) } else { 0 }

  <text
    class="chalk-name"
    transform="{drawing.placement(pose)} translate(0 {y}) rotate({drawing.name_flip(pose)})"
    dy="0.3em"
    fill="#ffffff"
    stroke="#14181c"
    stroke-width="20"
    paint-order="stroke"
  >
    {item.name}
  </text>
}
