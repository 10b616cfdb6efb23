// The label that's slapped on a wrapped pallet, with its score.
import ./orders { Order }
import ./wording

pub view ShippingLabel(order: Order, spare: Int) {
  <div class="shipping-label">
    <p class="score"><strong>{wording.inches(spare)}</strong>" left on the roll"</p>
    <StarRow stars={order.stars_for(spare)}/>
    <div class="barcode"></div>
  </div>
}

pub view StarRow(stars: Int) {
  <span class="stars" role="img" aria-label="{stars} of 3 stars">
    for i in 0..3 {
      if i < stars { <span class="earned">"★"</span> } else { <span>"☆"</span> }
    }
  </span>
}
