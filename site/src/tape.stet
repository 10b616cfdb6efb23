// The tape measure, which shows the film that would be left over, and what that would earn.
import ./inspection
import ./orders { Order }
import ./own_orders
import ./wording

// These are the places of zero and of the foreman's mark, in percent of the tape's width.
const zero_at = 22.0
const foreman_at = 88.0

pub view Tape(order: Order, spare: Int) {
  live best = order.foreman_spare()
  live marks = order.star_marks()

  <div class="measure">
    <p class="reading" class.short={spare < 0}>
      <strong>{wording.inches(spare.abs())}</strong>
      if spare < 0 { " short" } else { " to spare" }
    </p>
    <div class="tape" style.--zero="{zero_at}%">
      for inch in 0..order.roll_inches if position(inch * 10, @best) < 97.0 {
        <span class="inch" aria-hidden="true" style.left="{position(inch * 10, @best)}%">
          if inch % 5 == 0 { "{inch}" }
        </span>
      }
      for i, mark in @marks key i {
        <Goal label={"★".repeat(i + 1)} mark={mark} spare={spare} best={@best}/>
      }
      <Goal label="Foreman" mark={@best} spare={spare} best={@best}/>
      <span class="needle" style.left="{position(spare, @best)}%"></span>
    </div>
  </div>
}

// At the bench, the tape goes once round the pallet. It shows what the load needs, and its roll.
pub view BenchTape(needed: Int) {
  <div class="measure">
    <p class="reading neutral"><strong>{wording.inches(needed)}</strong>" needed"</p>
    <div class="tape" style.--zero="0%" aria-hidden="true">
      for inch in 0..inspection.ample_roll / 10 by 10 {
        <span class="inch" style.left="{share(inch * 10)}%">
          if inch % 50 == 0 { "{inch}" }
        </span>
      }
      if needed > 0 {
        <span class="goal" style.left="{share(own_orders.roll_for(needed) * 10)}%">"Roll"</span>
      }
      <span class="needle" style.left="{share(needed)}%"></span>
    </div>
  </div>
}

fn share(tenths: Int) -> F64 { min(100.0, 100.0 * F64(tenths) / F64(inspection.ample_roll)) }

view Goal(label: Str, mark: Int, spare: Int, best: Int) {
  <span
    class="goal"
    class.reached={spare >= mark}
    tabindex="0"
    data-tip="{wording.inches(mark)} to spare"
    style.left="{position(mark, best)}%"
  >
    {label}
  </span>
}

// A shortfall can be yards long, so the scale is squeezed below zero. The needle then still answers
// to every move.
fn position(spare: Int, best: Int) -> F64 {
  if spare < 0 { return zero_at / (1.0 - F64(spare) / 200.0) }
  min(100.0, zero_at + (foreman_at - zero_at) * F64(spare) / F64(best))
}

expect [-200, 0, 45, 90, 900].map(spare => position(spare, 90)) == [11.0, 22.0, 55.0, 88.0, 100.0]
