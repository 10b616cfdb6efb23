// A player's order as text, for a link or a save. Old links have to keep working, so whatever else
// is added here, this form is always read.
import codec
import json
import ./geometry { Coordinate }
import ./item_rules
import ./items { Item, Shape }
import ./labels { Label }
import ./load { Load }
import ./orders { Order }
import ./own_orders { is_fair }
import ./pieces { Notch, Pose }

// A code is a title and its lines, as JSON in base 64. Tuples keep it short. A line has an item's
// name, shape, wobbliness and spikes, and then the foreman's place for it and the forklift's.
type Line = (Label, Shape, Bool, List<Int>, Place, Place)
type Place = (Coordinate, Coordinate, Notch)

pub fn write(order: Order) -> Text {
  var lines = List<Line>()
  for i, item in order.items {
    (foreman, delivered) = (place_of(order.foreman[i]), place_of(order.delivered[i]))
    lines.push((item.name, item.shape, item.is_wobbly, item.sharp_corners, foreman, delivered))
  }

  codec.base64_url(json.encode((order.title, lines)))
}

// It's none if the code is unreadable, or its order breaks any rule.
pub fn read(code: Str) -> Order? {
  claim if result is some(order) { is_fair(order) and item_rules.is_allowed(order.items) }

  bytes = try codec.from_base64_exact(code, codec.base64_url_safe)
  (title, lines) = try json.try_decode<(Text, List<Line>)>(try bytes.utf8())
  packing_list = lines.map(line => {
    Item { name: line.0, shape: line.1, is_wobbly: line.2, sharp_corners: line.3 }
  })

  foreman = lines.map(line => pose_of(line.4))
  delivered = lines.map(line => pose_of(line.5))
  own_orders.assemble(title, packing_list, foreman, delivered) catch _ { return none }
}

fn place_of(pose: Pose) -> Place { (pose.at.x, pose.at.y, pose.notch) }
fn pose_of(place: Place) -> Pose { Pose(place.0, place.1, place.2) }
