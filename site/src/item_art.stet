// How each item looks from above. It's drawn about the origin, in ticks.
import unicode
import ./drawing
import ./geometry { ticks_per_inch }
import ./items { Item, half }

const paint_count = 6

// `flip` is in degrees, from the way that the item faces.
data Name { text: Text, flip: Int }

// `index` is the item's place on the packing list, which picks its paint.
pub view ItemArt(item: Item, index: Int, name_flip: Int = 0) {
  live name = Name { text: "{item.name}", flip: name_flip }

  <g class="art paint-{index % paint_count}" class.wobbly={item.is_wobbly} aria-hidden="true">
    match item.shape {
      :drum(diameter) => <Drum name={@name} radius={half(diameter)}/>
      :plank(length, width) => <Plank name={@name} x={half(length)} y={half(width)}/>
      :crate(width, depth) => <Crate name={@name} x={half(width)} y={half(depth)}/>
      :ell(width, depth, arm) => {
        <polygon class="timber" points={drawing.polygon(item.shape.outline())}/>
        <EllLid name={@name} x={half(width)} y={half(depth)} arm={arm * ticks_per_inch}/>
      }
    }
  </g>
}

view Drum(name: Name, radius: Int) {
  <circle class="rim" r={radius - 2}/>
  <circle class="lid" r={radius - 16}/>
  <circle class="rib" r={radius * 3 / 4}/>
  <circle class="glint" r={radius - 8} pathLength="100"/>
  <circle class="bung" cy={-radius / 2} r={radius / 9}/>
  <circle class="bung" cy={radius / 2} r={radius / 16}/>
  <Stencil name={name} width={radius * 7 / 5} height={radius / 2} is_light={true}/>
}

// Here and below, `x` and `y` are half of the item's width and depth.
view Plank(name: Name, x: Int, y: Int) {
  <rect class="timber plank" x={-x} y={-y} width={2 * x} height={2 * y}/>
  <path class="grain" d="M {14 - x} {14 - y} q {x / 2} 10 {x} 0 t {x - 40} 4"/>
  <path class="grain" d="M {x - 14} {y - 14} q {-x / 2} -10 {-x} 0 t {50 - x} -3"/>
  <ellipse class="grain" cx={x - 50} rx="18" ry="9"/>
  <Stencil name={name} width={x * 5 / 4} height={y + 8}/>
}

view Crate(name: Name, x: Int, y: Int) {
  <rect class="timber" x={-x} y={-y} width={2 * x} height={2 * y}/>
  <rect class="panel" x={22 - x} y={22 - y} width={2 * x - 44} height={2 * y - 44}/>
  <path
    class="brace"
    d="M {20 - x} {20 - y} L {x - 20} {y - 20} M {x - 20} {20 - y} L {20 - x} {y - 20}"
  />
  <rect class="label" x={14 - x} y="-28" width={2 * x - 28} height="56" rx="4"/>
  <Stencil name={name} width={2 * x - 40} height={44}/>
}

view EllLid(name: Name, x: Int, y: Int, arm: Int) {
  <path
    class="panel"
    d="M {20 - x} {20 - y} h {arm - 40} V {y - arm + 20} H {x - 20} V {y - 20} H {20 - x} Z"
  />
  for slat in (70 - y)..(y - arm + 10) by 50 {
    <path class="grain" d="M {20 - x} {slat} h {arm - 40}"/>
  }
  <g transform="translate(0 {y - arm / 2})">
    <Stencil name={name} width={2 * x - 80} height={arm / 2 - 6}/>
  </g>
}

// A name, as large as fits in the room that it has.
view Stencil(name: Name, width: Int, height: Int, is_light: Bool = false) {
  // A Chinese character or an emoji is as wide as two letters.
  live letters = max(name.text.char_count(), unicode.display_width(name.text))

  // An item that's being written may have no name yet.
  if @letters == 0 { return }
  <text
    class.light-ink={is_light}
    transform="rotate({name.flip})"
    dy="0.35em"
    font-size={min(height, width * 8 / (5 * @letters))}
  >
    {name.text}
  </text>
}
