// The film round the load.
import ./drawing
import ./geometry { Edge, ticks_per_tenth }
import ./winding

// The band is solid for as far as the roll reaches, and a dashed line shows what it's short by.
pub view Band(path: List<Edge>, roll: Int) {
  live points = drawing.film_polygon(path)

  <polygon class="shortfall" points={@points}/>
  <g stroke-dasharray="{roll * ticks_per_tenth} 99999">
    <polygon class="glow" points={@points}/>
    <polygon class="band" points={@points}/>
  </g>
}

// The film as it's wound on, once the pallet has turned this far.
pub view Wrapping(path: List<Edge>, degrees: F64) {
  if degrees < 360.0 {
    points = drawing.polygon(winding.strand(path, degrees))
    <polyline class="glow" points={points}/>
    <polyline class="strand" points={points}/>
  } else {
    <Skin points={drawing.film_polygon(path)}/>
  }
}

// The finished wrap, whose edge curls over the top of the load and catches the light.
view Skin(points: Str) {
  <clipPath id="wrapped"><polygon points={points}/></clipPath>
  <g class="skin" clip-path="url(#wrapped)">
    for width in [170, 110, 56] {
      <polygon class="fold" points={points} stroke-width={width}/>
    }
    <path
      class="shine"
      d="M 330 -900 h 150 l -1200 1800 h -150 Z M 540 -900 h 36 l -1200 1800 h -36 Z M 860 -900 h 70 l -1200 1800 h -70 Z"
    />
  </g>
  <polygon class="glow" points={points}/>
  <polygon class="strand" points={points}/>
}
