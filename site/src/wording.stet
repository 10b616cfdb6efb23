// Lengths, verdicts and refusals, as the page shows them.
import ./inspection { Inspection }
import ./own_orders
import ./refusals { Refusal }

pub fn inches(tenths: Int) -> Text { "{(F64(tenths) / 10.0).to_fixed(1)} in" }

pub fn yards(whole_inches: Int) -> Text {
  (whole, rest) = (whole_inches / 36, whole_inches % 36)
  if rest == 0 { "{whole} yd" } else { "{whole} yd {rest} in" }
}

// All that stands between a load and its wrap.
pub fn verdict(report: Inspection) -> Text {
  if report.has_passed() { return "Ready to wrap, or squeeze it for more." }
  "Not yet: {listed_faults(report.spare < 0, report.loose_pieces.size, report.bare_corners.size)}."
}

// The same for a load on the bench.
pub fn bench_verdict(item_count: Int, report: Inspection) -> Text {
  if item_count < own_orders.min_items { return "Not yet: it takes three items or more." }
  if report.has_passed() { "Nothing is loose, and nothing is bare." } else { verdict(report) }
}

fn listed_faults(is_short: Bool, loose: Int, bare: Int) -> Text {
  var faults = List<Text>()
  if is_short { faults.push("the film won't reach") }
  if loose > 0 {
    faults.push(loose.with_noun("item is loose", "items are loose"))
  }

  if bare > 0 {
    faults.push(bare.with_noun("corner is bare", "corners are bare"))
  }

  faults.join(", ")
}

pub fn refusal(reason: Refusal) -> Text {
  match reason {
    :name_length => "A name needs 1 to 12 characters."
    :name_taken => "Another item already has that name."
    :wrong_size(:drum) => "A drum is 8 to 24 across, in whole inches."
    :wrong_size(:plank) => "A plank is 12 to 40 by 4 to 8, in whole inches."
    :wrong_size(:crate) => "A crate is 8 to 24 each way, in whole inches."
    :wrong_size(:ell) => "An L is 16 to 32 each way with arms of 6 to 12, in whole inches."
    :misplaced_spike => "Only an outward corner can be spiked."
    :too_many_items => "An order has twelve items at most."
    :no_room => "No room on the pallet"
    :item_gone => "That item is no longer on the bench."
    :too_few_items => "An order needs at least three items."
    :unsafe(loose, bare) => "It can't be published: {listed_faults(false, loose, bare)}."
    :film_reaches => "No way was found to deliver it short of film. Pack it tighter."
    :title_length => "An order needs a title of 1 to 24 characters."
    :bad_link => "This order can't be opened"
    :shelf_full => "Your list of orders is full, at fifty. Delete one to make room."
    :order_gone => "That order has been deleted."
    :order_doubled => "You already have this same order under that title. Choose another."
  }
}

pub fn outcome(spare: Int, foreman_spare: Int) -> Text {
  comparison = match (spare - foreman_spare).sign() {
    1 => "You beat the foreman by {inches(spare - foreman_spare)}!"
    0 => "That matches the foreman!"
    else => "The foreman saves {inches(foreman_spare - spare)} more."
  }

  "Shipped with {inches(spare)} left. {comparison}"
}

expect outcome(95, 92) == "Shipped with 9.5 in left. You beat the foreman by 0.3 in!"
expect outcome(92, 92) == "Shipped with 9.2 in left. That matches the foreman!"
expect inches(7) == "0.7 in" and inches(1200) == "120.0 in"
expect yards(120) == "3 yd 12 in" and yards(144) == "4 yd"
