// What a packing list may hold. Links that are out there keep these rules, so none may be
// tightened.
import unicode
import ./items { Item, Shape }
import ./refusals { Refusal }

pub const max_items = 12
pub const max_name_length = 12

// Fails with the first rule that the list breaks.
pub fn check(packing_list: [Item]) {
  claim succeeds == is_allowed(packing_list)

  if packing_list.size > max_items { fail Refusal.too_many_items }
  for i, item in packing_list {
    if not is_label(Str(item.name), max_name_length) { fail Refusal.name_length }
    if not i.all_below(earlier => are_named_apart(packing_list[earlier], item)) {
      fail Refusal.name_taken
    }

    if not is_stock_size(item.shape) { fail Refusal.wrong_size(item.shape.kind()) }
    if not has_outward_spikes(item) { fail Refusal.misplaced_spike }
  }
}

pub spec fn is_allowed(packing_list: [Item]) -> Bool {
  packing_list.size <= 12 and every i, item in packing_list {
    is_label(Str(item.name), 12)
      and is_stock_size(item.shape)
      and has_outward_spikes(item)
      and every earlier in 0..i { are_named_apart(packing_list[earlier], item) }
  }
}

// A name or a title as it's kept: trimmed, and with its accents joined to their letters.
pub fn tidied(typed: Str) -> Text { unicode.nfc(unicode.trim(typed)) }

pub fn is_label(text: Str, max_length: Int) -> Bool {
  unicode.trim(text) == text and 1 <= text.char_count() <= max_length
}

fn are_named_apart(a: Item, b: Item) -> Bool {
  unicode.name_key(Str(a.name)) != unicode.name_key(Str(b.name))
}

pub table is_stock_size(shape: Shape) -> Bool {
  :drum(8..=24)                  => true
  :plank(12..=40, 4..=8)         => true
  :crate(8..=24, 8..=24)         => true
  :ell(16..=32, 16..=32, 6..=12) => true
  else                           => false
}

// The spikes also have to be in order, so that there's just one way to write an item.
fn has_outward_spikes(item: Item) -> Bool {
  spikes = item.sharp_corners
  spikes == item.shape.kind().outward_corners.filter(corner => spikes.has(corner))
}
