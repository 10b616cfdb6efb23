// What's saved, as entries that each have their own key in the browser's storage. A browser has no
// lock there, so two tabs can save at once only if they write different keys.
import json { Json }
import ./pieces { Pose }

pub const key_prefix = "entry/"

// One fact about the order that has this id.
pub data Entry { id: Text, fact: Fact }
pub Entry is Json { is_saved = true }

pub type Fact =
  // It's the one to come back to after a reload.
  | opened
  // It's one of the player's orders. It has no arrival while it's waiting to be stored.
  | shelved(code: Text, arrival: Arrival?)
  // It was shelved, but other tabs had taken the last of the fifty places.
  | turned_away
  | titled(title: Text)
  | draft(poses: List<Pose>)
  // `spare` only picks the key, so that no wrap replaces a better one. The layout is scored afresh.
  | wrap(spare: Int, poses: List<Pose>)
  // What earlier versions saved of it no longer counts. Only earlier_saves.stet uses this.
  | forgotten

pub Fact is Json

// When an order joined the line, which was behind this many of those in earlier_saves.stet.
pub data Arrival { earlier_count: Int, at: Moment }
pub Arrival is Json

pub fn Entry.key(self) -> Text {
  key_prefix + match @fact {
    :opened => "opened"
    :shelved(_, _) | :turned_away => "order/{@id}"
    :titled(_) => "title/{@id}"
    :draft(_) => "draft/{@id}"
    :wrap(spare, _) => "wrap/{spare}/{@id}"
    :forgotten => "forgotten/{@id}"
  }
}

// Nothing that's saved of one order is written over another's, or over its own better wrap.
pub proof fn keys_are_apart(a: Entry, b: Entry) {
  claim if a.key() == b.key() { a.id == b.id or (a.fact == :opened and b.fact == :opened) }
  claim if a.key() == b.key() and a.fact is :wrap(spare, _) {
    b.fact is :wrap(other, _) and other == spare
  }

  // Each key spells out its kind, its id and any score, so equal keys agree on them.
  names_its_order(a)
  names_its_order(b)  // It's the same for the other.
}

proof fn names_its_order(entry: Entry) {
  spec rest = entry.key()[key_prefix.size..]
  claim match entry.fact {
    :opened => rest == "opened"
    :shelved(_, _) | :turned_away => rest[0] == 'o' and rest[1] == 'r' and rest[6..] == entry.id
    :titled(_) => rest[0] == 't' and rest[6..] == entry.id
    :draft(_) => rest[0] == 'd' and rest[6..] == entry.id
    :wrap(spare, _) =>
      rest[0] == 'w' and rest[5..].cut('/').0.to_int() == spare and rest[5..].cut('/').1 == entry.id
    :forgotten => rest[0] == 'f' and rest[10..] == entry.id
  }
}

// The entry as it's stored. A new order goes behind all the others, even if the clock was put back.
pub fn Entry.stamped(self, stored: [Entry], now: Arrival) -> Entry {
  claim if @fact is not :shelved(_, _) { result == self }
  claim if @fact is :shelved(code, _) {
    result.fact is :shelved(_, some(arrival))
      and result == Entry { id: @id, fact: :shelved(code, arrival) }
      and arrival.earlier_count >= now.earlier_count
      and arrival.at >= now.at
      and every other in stored {
        if other.fact is :shelved(_, some(ahead)) {
          arrival.earlier_count >= ahead.earlier_count
            and (arrival.at > ahead.at or is_end_of_time(ahead.at))
        }
      }
  }

  :shelved(code, _) = @fact else return self
  var arrival = copy now
  for other in stored {
    :shelved(_, some(ahead)) = other.fact else continue
    arrival.earlier_count = max(arrival.earlier_count, ahead.earlier_count)
    arrival.at = max(arrival.at, ahead.at + 1ms)
  }

  Entry { id: @id, fact: :shelved(code, arrival) }
}

// A Moment goes no further than about the year 20,000.
pub spec fn is_end_of_time(at: Moment) -> Bool { at + 1ms == at }

// The entries that go when an order does.
pub fn to_erase(entries: [Entry], id: Str) -> List<Entry> {
  claim every entry in result { entry.id == id }
  claim every entry: Entry {
    result.has(entry)
      == (entries.has(entry)
        and entry.id == id
        and entry.fact is (:shelved(_, _) | :turned_away | :titled(_) | :draft(_) | :wrap(_, _)))
  }

  entries.filter(entry => entry.id == id and entry.fact is not (:opened | :forgotten))
}

pub fn wraps_of(entries: [Entry], id: Str) -> List<List<Pose>> {
  entries.filter_map(entry => {
    if entry.id == id and entry.fact is :wrap(_, poses) { some(poses) } else { none }
  })
}
