// The entries in the browser's storage, and this tab's changes that are waiting for room there.
import json
import ./entries { Arrival, Entry }

// Both are by key. A change that's none erases its entry.
var stored = read_all()
var waiting = Map<Text, Entry?>()

pub live is_waiting = not @waiting.is_empty()

// The entries as they'll be once everything is saved.
pub live all = @stored.filter((key, _) => not @waiting.has(key)).values()
  + @waiting.values().filter_map(change => change)

// One that can't be read is passed over, and doesn't spoil the rest.
fn read_all() -> Map<Text, Entry> {
  var found = Map<Text, Entry>()
  for key in Storage.keys(:local) {
    if not key.starts_with(entries.key_prefix) { continue }
    text = Storage.get(:local, key) else continue
    if json.try_decode<Entry>(text) is some(entry) and entry.key() == key { found[key] = entry }
  }

  found
}

// A change that's waiting gives way to what another tab has since saved under its key.
pub fn read_again() {
  (before, after) = (copy @stored, read_all())
  @waiting.retain((key, _) => before.get(key) == after.get(key))
  @stored = after
}

// Drops the drafts, wraps and titles that are waiting for any order but these.
pub fn drop_orphans(ids: [Text]) {
  @waiting.retain((_, change) => {
    entry = change else return true
    ids.has(entry.id) or entry.fact is not (:draft(_) | :wrap(_, _) | :titled(_))
  })
}

// These two show at once, and are stored by `write_waiting`.
pub fn put(entry: Entry) { queue(entry.key(), copy entry) }
pub fn erase(entry: Entry) { queue(entry.key(), none) }

fn queue(key: Text, change: Entry?) {
  @waiting.retain((other, _) => other != key)
  @waiting[key] = change
}

// Stores the changes that there's room for, oldest first. An order takes its place in line only as
// it's stored, so one that has waited never pushes out another.
pub fn write_waiting(earlier_count: Int) {
  now = Arrival { earlier_count, at: Clock.now() }

  // Without its order, a draft or a wrap would be taken for a deleted one's, and could be erased.
  var held_ids = List<Text>()
  for key, unstamped in @waiting {
    if unstamped is some(entry) and held_ids.has(entry.id) { continue }
    change = unstamped.map(entry => entry.stamped(@stored.values(), now))
    if not Storage.set(:local, key, change.map(entry => json.encode(entry))) {
      if change is some(entry) { held_ids.push(entry.id) }
      continue
    }

    @waiting.retain((other, _) => other != key)
    if change is some(entry) {
      @stored[key] = entry
    } else {
      @stored.retain((other, _) => other != key)
    }
  }
}
