// The wrapping machine, and the pallet that stands on it.
import ./drawing
import ./pieces { pallet_reach }
import ./winding

const board_count = 9
const board_gap = 18
const pallet_size = 2 * pallet_reach
const board_pitch = (pallet_size + board_gap) / board_count
const runners = [50 - pallet_reach, 0, pallet_reach - 50]

pub view Turntable() {
  <circle class="pit" r="1096"/>
  <circle class="plate" r="1060"/>
  <circle class="stripes" r="1060" pathLength="96"/>
  <circle class="groove" r="900"/>
  <circle class="bolts" r="980" pathLength="24"/>
}

pub view Pallet() {
  <rect class="shade" x={-pallet_reach} y={-pallet_reach} width={pallet_size} height={pallet_size}/>
  for x in runners {
    <rect class="runner" x={x - 50} y={-pallet_reach} width="100" height={pallet_size}/>
  }
  for i in 0..board_count {
    <g transform="translate(0 {i * board_pitch - pallet_reach})"><Board number={i}/></g>
  }
}

// The board's number varies its shade and its grain.
view Board(number: Int) {
  knot = (number * 437) % 1100 - 550

  <rect
    class="board shade-{number % 2}"
    x={-pallet_reach}
    width={pallet_size}
    height={board_pitch - board_gap}
    rx="6"
  />
  <path class="grain" d="M -700 34 Q {knot} 8 700 40 M -700 104 Q {knot} 140 700 110"/>
  <path class="grain" d="M {knot - 150} 72 q 150 -44 300 0 q -150 40 -300 0 m 130 0 h 40"/>
  for x in runners {
    <path class="nails" d="M {x - 14} 36 h 0 M {x + 14} 108 h 0"/>
  }
}

// The post that holds the roll. `fullness` is the share of its film that's left, from 0 to 1.
pub view Mast(fullness: F64) {
  <g transform={drawing.moved_to(winding.roll_at(0.0))}>
    <g transform="rotate(35)">
      <path class="mast" d="M -330 -130 h 170 v 80 h 160 v 100 h -160 v 80 h -170 Z"/>
      <path class="vents" d="M -295 -90 h 100 m -100 34 h 100 m -100 34 h 100"/>
      <circle class="lamp" cx="-245" cy="60" r="32"/>
    </g>
    <circle class="spool" r="104"/>
    <circle class="roll" r={52.0 + 42.0 * fullness}/>
    <circle class="core" r="38"/>
  </g>
}
