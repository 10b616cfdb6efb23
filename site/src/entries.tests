import ./order_book
import ./samples { row_order }

// The foreman's three drums, with Pickles slid down this many inches. It wraps up to 5.
fn slid(inches: Int) -> List<Pose> {
  var poses = copy order_book.all[0].foreman
  poses[2].at.y += 20 * inches
  poses
}

test "the best is the best of the earlier save's and every wrap's, whatever their keys say" {
  drums = order_book.all[0]
  (first, second, third) = each((0, 1, 9), (1, 0, 9), (9, 1, 0), (9, 0, 2))
  var earlier = Progress {}
  earlier.bests[drums.id] = slid(first)
  wraps: List<Entry> = [
    Entry { id: drums.id, fact: :wrap(1, slid(second)) },
    Entry { id: drums.id, fact: :wrap(999, slid(third)) },
  ]

  expect with_bests(earlier, wraps, [drums]).best_score(drums) == 92
}

test "an order that's forgotten loses its earlier draft and best, and keeps its later ones" {
  (drums, row) = (order_book.all[0], row_order("Row"))
  var earlier = Progress {}
  for order in [drums, row] {
    earlier.keep_draft(order.id, order.foreman)
    earlier.record(order, order.foreman)
  }

  found: List<Entry> = [
    Entry { id: drums.id, fact: :wrap(76, slid(1)) },
    Entry { id: drums.id, fact: :forgotten },
  ]

  saved = with_drafts(with_bests(earlier, found, [drums, row]), found)
  expect saved.best_score(drums) == 76 and saved.draft(drums) == drums.as_delivered()
  expect saved.best_score(row) == 80 and saved.draft(row) == row.foreman_load()
}

// Players' saves have these keys, and an entry that's under any other is passed over.
test "each kind of entry keeps its key" {
  facts: List<Fact> = [
    :opened,
    :shelved("", none),
    :turned_away,
    :titled(""),
    :draft([]),
    :wrap(92, []),
    :forgotten,
  ]
  keys = "opened order/x order/x title/x draft/x wrap/92/x forgotten/x".words().list()
  expect facts.map(fact => Entry { id: "x", fact }.key()) == keys.map(key => "entry/{key}")
}
