// Lengths and verdicts, in words.
import ./inspection { Inspection }

pub fn inches(tenths: Int) -> Text { "{(F64(tenths) / 10.0).to_fixed(1)} in" }

pub fn yards(whole_inches: Int) -> Text {
  (whole, rest) = (whole_inches / 36, whole_inches % 36)
  if rest == 0 { "{whole} yd" } else { "{whole} yd {rest} in" }
}

// All that stands between a load and its wrap.
pub fn verdict(report: Inspection) -> Text {
  if report.has_passed() { return "Ready to wrap, or squeeze it for more." }
  (loose, bare) = (report.loose_pieces.size, report.bare_corners.size)
  var faults = List<Text>()
  if report.spare < 0 { faults.push("the film won't reach") }
  if loose > 0 {
    faults.push(loose.with_noun("item is loose", "items are loose"))
  }

  if bare > 0 {
    faults.push(bare.with_noun("corner is bare", "corners are bare"))
  }

  "Not yet: {faults.join(", ")}."
}

pub fn outcome(spare: Int, foreman_spare: Int) -> Text {
  comparison = match (spare - foreman_spare).sign() {
    1 => "You beat the foreman by {inches(spare - foreman_spare)}!"
    0 => "That matches the foreman!"
    else => "The foreman saves {inches(foreman_spare - spare)} more."
  }

  "Shipped with {inches(spare)} left. {comparison}"
}

expect outcome(95, 92) == "Shipped with 9.5 in left. You beat the foreman by 0.3 in!"
expect outcome(92, 92) == "Shipped with 9.2 in left. That matches the foreman!"
expect inches(7) == "0.7 in" and inches(1200) == "120.0 in"
expect yards(120) == "3 yd 12 in" and yards(144) == "4 yd"
