// The pallet and its load, seen from above.
import page
import widgets/floating
import ./chalk { ChalkMarks, ChalkNames }
import ./drawing
import ./film_art
import ./game
import ./geometry { Point }
import ./grips { Hold }
import ./item_art { ItemArt }
import ./markers { Markers }
import ./pieces { Piece }
import ./scenery
import ./winding

// The stage shows at least this many ticks each way from the pallet's middle.
const view_reach = 770

// A pointer that's further off than this is treated as being this far.
const pointer_reach = 5000

// A trackpad scrolls a few pixels at a time, so it takes this many to turn a piece by a notch.
const scroll_per_notch = 50.0

pub view Stage() {
  var scrolled = 0.0

  fn turn_by_wheel(event: PointerEvent) {
    if game.turnable is none or event.ctrl { return }
    event.prevent_default()
    @scrolled += event.dy
    if @scrolled.abs() < scroll_per_notch { return }
    game.turn(if @scrolled > 0.0 { 1 } else { -1 })
    @scrolled = 0.0
  }

  <svg
    id="stage"
    viewBox="{-view_reach} {-view_reach} {2 * view_reach} {2 * view_reach}"
    role="group"
    aria-label="The pallet"
    on.pointermove={if game.is_held_by(event.id) { game.follow(point_under(event)) }}
    on.pointerup={if game.is_held_by(event.id) { game.let_go() }}
    on.pointercancel={if game.is_held_by(event.id) { game.put_back() }}
    on.lostpointercapture={if game.is_held_by(event.id) { game.let_go() }}
    on.wheel={turn_by_wheel(event)}
  >
    <Machine/>
  </svg>
  if game.is_turn_refused { <NoRoomToTurn key={game.refused_turn_count}/> }
}

// It stands above the item, where a finger won't hide it.
view NoRoomToTurn() {
  <floating.Panel
    id="refusal"
    anchor={:element("#stage .selection")}
    placement={floating.Placement { side: :top, align: :center, gap: 12 }}
  >
    <strong role="alert">"No room to turn"</strong>
  </floating.Panel>
}

view Machine() {
  live degrees = match game.phase {
    :packing => 0.0
    :spinning(turned) => turned
    :wrapped => winding.full_spin
  }

  live share_needed = 1.0 - F64(game.report.spare) / F64(game.roll)

  <g class="camera" class.far={game.phase is :spinning(_)} class.sealed={game.phase != :packing}>
    <g transform="rotate({-@degrees})">
      <g on.pointerdown={game.select(none)}>
        <scenery.Turntable/>
        <scenery.Pallet/>
      </g>
      <Cargo/>
      if game.phase == :packing {
        <Guides/>
      } else {
        <film_art.Wrapping path={game.report.path} degrees={@degrees}/>
      }
    </g>
    // The roll is only wholly in view while the camera is drawn back.
    if game.phase is :spinning(_) {
      <scenery.Mast fullness={1.0 - @share_needed * min(@degrees / 360.0, 1.0)}/>
    }
  </g>
}

// What's drawn over the load while it's being packed.
view Guides() {
  if game.order is some(order) { <ChalkMarks order={order} count={game.hint_count}/> }
  if game.selected is some(index) {
    <polygon class="selection" points={drawing.polygon(game.load.pieces[index].outline)}/>
  }
  <film_art.Band path={game.report.path} roll={game.roll}/>
  <Markers load={game.load} report={game.report}/>
  if game.order is some(order) { <ChalkNames order={order} count={game.hint_count}/> }
  if game.turnable is some(index) { <Dial piece={game.load.pieces[index]} index={index}/> }
}

view Cargo() {
  <g class="shadows">
    for piece in game.load.pieces key piece.item.name {
      <polygon points={drawing.polygon(piece.outline)}/>
    }
  </g>
  for index, piece in game.load.pieces key piece.item.name {
    // The empty handler makes the piece keep hearing the pointer after it leaves the stage.
    <g
      class="piece"
      class.picked={game.selected == index}
      role="application"
      aria-roledescription="movable item"
      tabindex={if game.phase == :packing { 0 } else { -1 }}
      aria-label={piece.item.name}
      transform={drawing.placement(piece.pose)}
      on.focus={game.select(index)}
      on.pointerdown={press(event, index, :body(piece.pose.at.minus(point_under(event))))}
      on.pointermove={}
    >
      <g class.wobbling={game.report.is_loose(piece)}>
        <ItemArt item={piece.item} index={index} name_flip={drawing.name_flip(piece.pose)}/>
      </g>
    </g>
  }
}

// The knob that turns a piece, on a ring with a dot for each notch.
view Dial(piece: Piece, index: Int) {
  live arm = if game.grip?.hold is some(:knob(held, _)) { held } else { grips.knob_arm(piece) }

  <g transform={drawing.placement(piece.pose)}>
    <circle class="dial" r={@arm.abs()} pathLength={pieces.notches}/>
    <g
      class="knob"
      transform="translate({@arm} 0)"
      on.pointerdown={press(event, index, :knob(@arm, point_under(event)))}
      on.pointermove={}
    >
      <circle r="40"/>
      <path d="M 16 12 A 20 20 0 1 1 18 -8 M 21 -23 V -6 H 4"/>
    </g>
  </g>
}

fn press(event: PointerEvent, index: Int, hold: Hold) {
  if event.button == 0 { game.take_hold(event.id, index, hold) }
}

// The square picture is centered in the stage, whatever shape that is.
fn point_under(event: PointerEvent) -> Point {
  box = page.rect("#stage") else panic("the stage heard the event, so it's drawn")
  scale = F64(2 * view_reach) / min(box.width, box.height)
  x = (event.client_x - box.x - box.width / 2.0) * scale
  y = (event.client_y - box.y - box.height / 2.0) * scale
  Point(nearest_tick(x), nearest_tick(y))
}

fn nearest_tick(ticks: F64) -> Int { ticks.round().to_int_clamped(-pointer_reach, pointer_reach) }
