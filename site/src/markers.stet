// Marks on the load that show which wobbly items are held, and which sharp corners are buried.
import ./compass
import ./drawing
import ./geometry { Edge, Point }
import ./inspection { Inspection, burial_depth }
import ./load { Load }
import ./pieces { Piece }

// The spikes are as long as a corner has to be deep, so the picture shows the rule.
const spikes = drawing.polygon(List.filled_by(16, i => {
  compass.toward(i * compass.bearings / 16, if i % 2 == 0 { burial_depth } else { 17 })
}))

pub view Markers(load: Load, report: Inspection) {
  <g class="markers">
    for piece in load.pieces if piece.item.is_wobbly key piece.item.name {
      <Tether gap={tether(piece, load, report.path)} is_loose={report.is_loose(piece)}/>
    }
    for i, corner in load.sharp_corners() key i {
      <g transform={drawing.moved_to(corner)}><Spike is_bare={report.bare_corners.has(corner)}/></g>
    }
  </g>
}

view Tether(gap: Edge, is_loose: Bool) {
  if is_loose {
    <line class="gap" x1={gap.from.x} y1={gap.from.y} x2={gap.to.x} y2={gap.to.y}/>
  }
  <g transform={drawing.moved_to(gap.from)}><Tag is_loose={is_loose}/></g>
}

pub view Spike(is_bare: Bool) {
  <g class="corner" class.bare={is_bare}>
    <polygon points={spikes}/>
    <circle r="6"/>
  </g>
}

pub view Tag(is_loose: Bool) {
  <g class="tag" class.loose={is_loose}>
    <circle r="22"/>
    <path d={if is_loose { "M 0 -11 V 2 M 0 11 h 0" } else { "M -10 0 L -3 8 L 10 -8" }}/>
  </g>
}

// The shortest line from a piece to the film. Where the piece touches along a curve, this picks the
// outermost point, so that its tag doesn't jump about.
fn tether(piece: Piece, load: Load, path: [Edge]) -> Edge {
  middle = load.middle()
  gaps = path.filter_map(edge => {
    corner = try piece.outline.min_by(point => edge.side(point))
    some(Edge { from: corner, to: edge.foot_of(corner) })
  })

  shortest =
    gaps.min_by(gap => (gap.from.squared_distance(gap.to), -gap.from.squared_distance(middle)))
  shortest else panic("there's film round every load")
}
