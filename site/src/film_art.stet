// The film round the load.
import ./drawing
import ./geometry { Edge, ticks_per_tenth }

// The band is solid for as far as the roll reaches, and a dashed line shows what it's short by.
pub view Band(path: List<Edge>, roll: Int) {
  live points = drawing.film_polygon(path)

  <polygon class="shortfall" points={@points}/>
  <g stroke-dasharray="{roll * ticks_per_tenth} 99999">
    <polygon class="glow" points={@points}/>
    <polygon class="band" points={@points}/>
  </g>
}
