// Why an item or an order is turned away.
import ./items { Kind }

pub type Refusal =
  | name_length
  | name_taken
  | wrong_size(Kind)
  | misplaced_spike
  | too_many_items
  | no_room
