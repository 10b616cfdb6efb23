// Why an item or an order is turned away. Whatever refuses something fails with one of these.
import ./items { Kind }

pub type Refusal =
  | name_length
  | name_taken
  | wrong_size(Kind)
  | misplaced_spike
  | too_many_items
  | no_room
  | item_gone
  | too_few_items
  | unsafe(loose: Int, bare: Int)
  | film_reaches
  | title_length
  | bad_link
  | shelf_full
  | order_gone
  | order_doubled
