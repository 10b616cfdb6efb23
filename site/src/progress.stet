// Each order's draft and best. They're layouts and not scores, so each one is checked again as it's
// read, and one that breaks a rule counts for nothing.
import ./entries { Entry }
import ./film
import ./inspection
import ./load { Load, is_complete }
import ./orders { Order }
import ./pieces { Pose }

// The maps' keys are the ids of orders.
pub data Progress { drafts: Map<Text, List<Pose>> = Map(), bests: Map<Text, List<Pose>> = Map() }

// This progress, with the drafts that the entries have in place of its own.
pub fn Progress.with_drafts(self, saved: [Entry]) -> Progress {
  claim identical(result.bests, @bests)
  claim every id: Text {
    if saved.any(entry => entry.id == id and entry.fact is :draft(_)) {
      result.drafts.get(id) is some(poses) and saved.has(Entry { id, fact: :draft(poses) })
    } else {
      result.drafts.get(id) == @drafts.get(id)
    }
  }

  var updated = copy self
  for entry in saved {
    if entry.fact is :draft(poses) { updated.drafts[entry.id] = poses }
  }

  updated
}

// This progress, with any better wraps that the entries have for these orders.
pub fn Progress.with_wraps(self, saved: [Entry], known: [Order]) -> Progress {
  var updated = copy self
  for order in known { updated.record_all(order, entries.wraps_of(saved, order.id)) }
  updated
}

// The load as the player left it.
pub fn Progress.draft(self, order: Order) -> Load {
  claim is_complete(result, order.items)
  claim if @drafts.get(order.id) is some(kept) and Load.of(order.items, kept) is not none {
    result.poses() == kept
  }

  poses = @drafts.get(order.id) else return order.as_delivered()
  Load.of(order.items, poses) else order.as_delivered()
}

pub fn Progress.best_load(self, order: Order) -> Load? {
  claim (result is none) == (best_earned(self, order) is none)
  claim if result is some(load) {
    is_complete(load, order.items) and @bests.get(order.id) == load.poses()
  }

  if @best_score(order) is none { return none }
  Load.of(order.items, try @bests.get(order.id))
}

pub fn Progress.best_score(self, order: Order) -> Int? {
  claim result == best_earned(self, order)

  score(order, try @bests.get(order.id))
}

pub data Totals { shipped: Int = 0, stars: Int = 0, spare: Int = 0 }

pub fn Progress.totals(self, book: [Order]) -> Totals {
  claim result.shipped == book.count(order => @best_score(order) is not none)
  claim result.spare == book.sum(order => @best_score(order) else 0)
  claim result.stars == book.sum(order => stars_earned(self, order))

  var totals = Totals {}
  for order in book {
    spare = @best_score(order) else continue
    totals.shipped += 1
    totals.stars += order.stars_for(spare)
    totals.spare += spare
  }

  totals
}

// Returns the entry that saves a wrapped layout, or none unless it's the best so far.
pub fn Progress.entry_for_wrap(self, order: Order, poses: [Pose]) -> Entry? {
  claim (result is none) == ((earned(order, poses) else -1) <= (best_earned(self, order) else -1))
  claim if result is some(entry) {
    entry.id == order.id
      and entry.fact is :wrap(spare, kept)
      and spare == earned(order, poses)
      and kept == poses
  }

  Entry { id: order.id, fact: :wrap(try @winning_score(order, poses), poses) }
}

fn Progress.winning_score(self, order: Order, poses: [Pose]) -> Int? {
  spare = try score(order, poses)
  if spare > (@best_score(order) else -1) { spare } else { none }
}

// Keeps a wrapped layout if it's the best so far.
fn Progress.record(edit self, order: Order, poses: [Pose]) {
  claim (best_earned(self, order) else -1)
    == max(best_earned(old self, order) else -1, earned(order, poses) else -1)
  claim if earned(order, poses) is none { identical(self, old self) }
  claim every id: Text { id == order.id or @bests.get(id) == (old @bests).get(id) }
  claim identical(self, Progress { ..old self, bests: @bests })

  if @winning_score(order, poses) is not none { @bests[order.id] = poses }
}

// The same for any number of layouts. One that has no rival isn't inspected until it's shown.
fn Progress.record_all(edit self, order: Order, layouts: [List<Pose>]) {
  spec was = best_earned(old self, order) else -1
  claim (best_earned(self, order) else -1) >= was
  claim every poses in layouts {
    (best_earned(self, order) else -1) >= (earned(order, poses) else -1)
  }

  claim (best_earned(self, order) else -1) == was
    or any poses in layouts { best_earned(self, order) == earned(order, poses) }
  claim every id: Text { id == order.id or @bests.get(id) == (old @bests).get(id) }
  claim identical(self, Progress { ..old self, bests: @bests })

  for poses in layouts {
    if @bests.has(order.id) { @record(order, poses) } else { @bests[order.id] = poses }
  }
}

// The film that a layout leaves, or none if it breaks a rule.
fn score(order: Order, poses: [Pose]) -> Int? {
  claim result == earned(order, poses)

  // Whatever was saved, nobody gets credit for a load that would fall over or tear its film.
  claim if result is some(spare) {
    Load.of(order.items, poses) is some(load) and can_ship(order, load, spare)
  }

  report = order.inspect(try Load.of(order.items, poses))
  if report.has_passed() { report.spare } else { none }
}

// What follows states the rules for the prover, apart from the code that applies them.

spec fn earned(order: Order, poses: [Pose]) -> Int? {
  load = Load.of(order.items, poses) else return none
  report = inspection.inspect(load, order.roll())
  if report.has_passed() { report.spare } else { none }
}

spec fn best_earned(progress: Progress, order: Order) -> Int? {
  poses = progress.bests.get(order.id) else return none
  earned(order, poses)
}

spec fn stars_earned(progress: Progress, order: Order) -> Int {
  spare = progress.best_score(order) else return 0
  order.stars_for(spare)
}

spec fn can_ship(order: Order, load: Load, spare: Int) -> Bool {
  path = order.inspect(load).path

  is_complete(load, order.items)
    and film.is_taut_around(path, load.corners())
    and 0 <= spare
    and spare + film.length(path) == order.roll_inches * 10
    and inspection.holds_all_wobblers(load, path)
    and inspection.buries_all_corners(load, path)
}
