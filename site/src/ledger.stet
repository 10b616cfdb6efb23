// What the saves add up to: the player's orders, and each order's draft and best. It only reads.
import ./earlier_saves
import ./entry_store
import ./order_book
import ./orders { Order }
import ./shelf

// A move changes none of these, so the orders and bests aren't worked out again for it.
live shelf_entries = entry_store.all.filter(entry => entry.fact is :shelved(_, _))
live wrap_entries = entry_store.all.filter(entry => entry.fact is :wrap(_, _))
live earlier_places = earlier_saves.remaining.places

live line = shelf.line_up(@earlier_places, @shelf_entries)

// The orders that have a place, with the titles that they came with, and the ids of any that don't.
pub live shelved = shelf.first_fifty(@line)
pub live left_over = shelf.left_over(@line, @shelf_entries)

pub live titles = earlier_saves.remaining.titles.with_renames(entry_store.all)

// The player's orders, with the titles that they have now.
pub live own = @titles.apply(@shelved)

live bests = earlier_saves.remaining.progress.with_wraps(@wrap_entries, order_book.all + @shelved)
pub live progress = @bests.with_drafts(entry_store.all)

pub live open_id = entry_store.all.first_where(entry => entry.fact == :opened)?.id
  else earlier_saves.remaining.open_id

pub fn find(id: Str) -> Order? {
  order_book.all.first_where(order => order.id == id) else @own.first_where(order => order.id == id)
}
