// The turntable, and the pallet that stands on it.
import ./pieces { pallet_reach }

const board_count = 9
const board_gap = 18
const pallet_size = 2 * pallet_reach
const board_pitch = (pallet_size + board_gap) / board_count
const runners = [50 - pallet_reach, 0, pallet_reach - 50]

pub view Turntable() {
  <circle class="pit" r="1096"/>
  <circle class="plate" r="1060"/>
  <circle class="stripes" r="1060" pathLength="96"/>
  <circle class="groove" r="900"/>
  <circle class="bolts" r="980" pathLength="24"/>
}

pub view Pallet() {
  <rect class="shade" x={-pallet_reach} y={-pallet_reach} width={pallet_size} height={pallet_size}/>
  for x in runners {
    <rect class="runner" x={x - 50} y={-pallet_reach} width="100" height={pallet_size}/>
  }
  for i in 0..board_count {
    <g transform="translate(0 {i * board_pitch - pallet_reach})"><Board number={i}/></g>
  }
}

// The board's number varies its shade and its grain.
view Board(number: Int) {
  knot = (number * 437) % 1100 - 550

  <rect
    class="board shade-{number % 2}"
    x={-pallet_reach}
    width={pallet_size}
    height={board_pitch - board_gap}
    rx="6"
  />
  <path class="grain" d="M -700 34 Q {knot} 8 700 40 M -700 104 Q {knot} 140 700 110"/>
  <path class="grain" d="M {knot - 150} 72 q 150 -44 300 0 q -150 40 -300 0 m 130 0 h 40"/>
  for x in runners {
    <path class="nails" d="M {x - 14} 36 h 0 M {x + 14} 108 h 0"/>
  }
}
