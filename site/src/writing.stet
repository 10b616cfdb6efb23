// What the player can do at the bench, besides moving its items.
import ./bench
import ./game
import ./item_rules
import ./items { Item }
import ./labels { Label }
import ./load { Load }
import ./refusals { Refusal }
import ./saves
import ./shelving

// Adds an item, or puts it in place of the one called `replaced`.
pub fn keep_item(replaced: Label?, item: Item) {
  game.rework(with_item(replaced, item))
  game.select(index_of(item.name))
}

fn with_item(replaced: Label?, item: Item) -> Load {
  name = replaced else return bench.add(game.load, item)

  // Another tab may have removed it while its form was open.
  bench.change(game.load, index_of(name) else fail Refusal.item_gone, item)
}

fn index_of(name: Label) -> Int? {
  game.load.pieces.find_where(piece => piece.item.name == name)
}

pub fn publish() {
  shelving.publish(item_rules.tidied(Str(saves.bench_title)), game.load)
}
