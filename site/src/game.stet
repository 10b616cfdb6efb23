// The order that's being worked on.
import ./order_book

pub var order_index = 0
pub var load = order_book.all[0].as_delivered()

pub live order = order_book.all[@order_index]
pub live report = @order.inspect(@load)
