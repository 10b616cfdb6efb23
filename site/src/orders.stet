// An order is one puzzle: a packing list, and the film that's left for it.
import ./inspection { Inspection }
import ./items { Item }
import ./labels { Label }
import ./load { Load }
import ./pieces { Pose }

pub data Order {
  // Saved games know an order by this, so it mustn't change.
  key id: Text,
  title: Label,
  note: Text,
  roll_inches: Int,
  items: List<Item>,
  // Where the forklift left each item, and where the foreman would put it.
  delivered: List<Pose>,
  foreman: List<Pose>,
}

pub type Stars = Int where 0 <= it <= 3

// The film on the roll, in tenths of an inch.
pub fn Order.roll(self) -> Int { @roll_inches * 10 }

pub fn Order.inspect(self, load: Load) -> Inspection { inspection.inspect(load, @roll()) }

pub fn Order.as_delivered(self) -> Load {
  Load.of(@items, @delivered) else panic("an order's items must fit where they're delivered")
}

pub fn Order.foreman_load(self) -> Load {
  Load.of(@items, @foreman) else panic("an order's items must fit where the foreman puts them")
}

pub fn Order.foreman_spare(self) -> Int { @inspect(@foreman_load()).spare }

// The spare film that earns each star. Any wrap earns one, half of what the foreman saves earns
// two, and three quarters earns three.
pub fn Order.star_marks(self) -> List<Int> {
  best = @foreman_spare()
  [0, best.ceil_div(2), (best * 3).ceil_div(4)]
}

pub fn Order.stars_for(self, spare: Int) -> Stars {
  spec best = @foreman_spare()
  claim if best >= 0 {
    (result >= 1) == (spare >= 0)
      and (result >= 2) == (2 * spare >= best)
      and (result == 3) == (4 * spare >= 3 * best)
  }

  @star_marks().count(mark => spare >= mark)
}
