import ./geometry { Edge }
import ./labels { Label }
import ./order_book

fn drum_named(name: Str) -> Item { Item { name: Label(name), shape: :drum(8) } }

test "the twelve orders keep the rules" { check(order_book.all[each(0..12)].items) }

test "every size is allowed at both ends of its range" {
  shape: Shape = each(
    :drum(8),
    :drum(24),
    :plank(12, 4),
    :plank(40, 8),
    :crate(8, 8),
    :crate(24, 24),
    :ell(16, 16, 12),
    :ell(32, 32, 6),
  )
  check([Item { name: "A", shape }])
}

test "every size is refused an inch beyond either end" {
  shapes: List<Shape> = [
    :drum(7), :drum(25), :plank(11, 4), :plank(41, 4), :plank(12, 3), :plank(12, 9), :crate(7, 8),
    :crate(25, 8), :crate(8, 7), :crate(8, 25), :ell(15, 16, 6), :ell(33, 16, 6), :ell(16, 15, 6),
    :ell(16, 33, 6), :ell(16, 16, 5), :ell(16, 16, 13),
  ]
  shape = shapes[each(0..shapes.size)]
  expect check([Item { name: "A", shape }]) fails Refusal.wrong_size(_)
}

test "a name has 1 to 12 characters once it's trimmed, however many bytes they take" {
  check([drum_named(tidied(each(" A ", "Twelve chars ", "e\u{301}".repeat(12), "🥁".repeat(12))))])
  for name in ["", " \u{a0} ", "Thirteen char"] {
    expect check([drum_named(tidied(name))]) fails Refusal.name_length
  }

  expect check([drum_named(" A")]) fails Refusal.name_length
}

test "names have to differ in more than their case" {
  expect check(["Crème", "Tar", "CRÈME"].map(drum_named)) fails Refusal.name_taken
  check(["Crème", "Creme"].map(drum_named))
}

test "there are twelve items at most" {
  drums = List.filled_by(13, i => drum_named("{i}"))
  check(drums[..12])
  expect check(drums) fails Refusal.too_many_items
}

test "a corner can be spiked just if the outline bends outward there" {
  shape: Shape = each(:plank(12, 4), :crate(8, 9), :ell(16, 20, 6))
  corners = shape.outline()
  for i, corner in corners {
    arriving = Edge { from: corners[(i - 1).floor_mod(corners.size)], to: corner }
    item = Item { name: "A", shape, sharp_corners: [i] }
    if arriving.side(corners[(i + 1) % corners.size]) > 0 {
      check([item])
    } else {
      expect check([item]) fails Refusal.misplaced_spike
    }
  }
}

test "a spike can't be on a drum, off the outline, doubled or out of order" {
  expect check([Item { ..drum_named("A"), sharp_corners: [0] }]) fails Refusal.misplaced_spike
  sharp_corners: List<Int> = each([4], [-1], [1, 1], [1, 0])
  expect check([
    Item { name: "A", shape: :crate(8, 8), sharp_corners },
  ]) fails Refusal.misplaced_spike
}
