// What's kept between visits. It holds layouts and no scores, so each one is checked again as it's
// read, and one that was damaged or edited by hand counts for nothing.
import json { Json }
import ./load { Load }
import ./orders { Order }
import ./pieces { Pose }

// The maps' keys, and `current`, are the ids of orders.
pub data Progress {
  current: Text = "",
  drafts: Map<Text, List<Pose>> = Map(),
  bests: Map<Text, List<Pose>> = Map(),
}

pub Progress is Json

// The load as the player left it.
pub fn Progress.draft(self, order: Order) -> Load {
  poses = @drafts.get(order.id) else return order.as_delivered()
  Load.of(order.items, poses) else order.as_delivered()
}

pub fn Progress.best_load(self, order: Order) -> Load? {
  if @best_score(order) is none { return none }
  Load.of(order.items, try @bests.get(order.id))
}

pub fn Progress.best_score(self, order: Order) -> Int? { score(order, try @bests.get(order.id)) }

pub data Totals { shipped: Int = 0, stars: Int = 0, spare: Int = 0 }

pub fn Progress.totals(self, book: [Order]) -> Totals {
  var totals = Totals {}
  for order in book {
    spare = @best_score(order) else continue
    totals.shipped += 1
    totals.stars += order.stars_for(spare)
    totals.spare += spare
  }

  totals
}

// Keeps a wrapped layout if it's the best so far.
pub fn Progress.record(edit self, order: Order, poses: [Pose]) {
  claim (@best_score(order) else -1)
    == max(old @best_score(order) else -1, score(order, poses) else -1)
  claim every id, best in old @bests { id == order.id or @bests.get(id) == best }

  spare = score(order, poses) else return
  if spare > (@best_score(order) else -1) { @bests[order.id] = poses }
}

// The film that a layout leaves, or none if it breaks a rule.
fn score(order: Order, poses: [Pose]) -> Int? {
  report = order.inspect(try Load.of(order.items, poses))
  if report.has_passed() { report.spare } else { none }
}
