// The player's progress, in the browser's storage.
import storage
import ./game
import ./load { Load }
import ./order_book
import ./orders { Order }
import ./progress { Progress }

live slot = storage.slot("progress", Progress {}, on.outside_change: game.catch_up())

pub live saved = @slot.value
pub live last_order_index = order_book.all.find_where(order => order.id == @saved.current) else 0

pub fn keep_draft(order: Order, load: Load) {
  @slot.change(it => it.keep_draft(order.id, load.poses()))
}

// Every caller has to prove that the load has passed, so no handler can ship one that hasn't.
pub fn keep_wrap(order: Order, load: Load) {
  proved require order.inspect(load).has_passed()

  @slot.change(it => it.record(order, load.poses()))
}
