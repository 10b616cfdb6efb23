import json
import test_tabs { BrowserTab, css, open_tab }
import ./bench { Bench }
import ./load { Load }
import ./order_book
import ./playing { add_item, alert, listed, piece, place_of, reading }
import ./samples { dozen_drums, row_of_three, rows }
import ./storing { Save, open_bench }

with test_tabs

fn saved_bench(tab: BrowserTab) -> Bench { json.decode<Bench>(tab.stored(:local, "bench") else "") }

test "each kind of item is added at the sizes that were typed, as one step" {
  tab = open_bench(Load.empty())
  add_item(tab, " Tar ", "Drum", [" 9 "])
  add_item(tab, "Oar", "Plank", ["40", "4"])
  add_item(tab, "Tea", "Crate", ["8", "24"])
  add_item(tab, "Pew", "L", ["32", "16", "6"])
  expect saved_bench(tab).items.map(item => item.shape)
    == [:drum(9), :plank(40, 4), :crate(8, 24), :ell(32, 16, 6)]
  expect saved_bench(tab).items[0].name == "Tar" and tab.texts(css("li.selected")) == ["Pew Steady"]
  tab.click("Undo")
  expect listed(tab) == ["Tar Steady", "Oar Steady", "Tea Steady"]
}

test "a wrong size or name is refused with its reason, and makes no step" {
  set_time_limit(120s)
  tab = open_bench(order_book.all[4].foreman_load())
  drum_rule = "A drum is 8 to 24 across, in whole inches."
  for attempt in [
    ("Oil", "7", drum_rule),
    ("Oil", "25", drum_rule),
    ("Oil", "10.5", drum_rule),
    ("Oil", "", drum_rule),
    (" ", "10", "A name needs 1 to 12 characters."),
    (" candles ", "10", "Another item already has that name."),
  ] {
    (name, size, reason) = attempt
    add_item(tab, name, "Drum", [size])
    expect alert(tab) == reason
    tab.click("Cancel")
    expect listed(tab).size == 5 and tab.is_disabled("Undo")
  }
}

test "a thirteenth item is refused" {
  tab = open_bench(dozen_drums(8))
  add_item(tab, "More", "Drum", ["8"])
  expect alert(tab) == "An order has twelve items at most."
}

test "a full pallet has no room for a drum, but a crate can grow where it stands" {
  tab = open_bench(rows(3, 22, 24))
  add_item(tab, "Oil", "Drum", ["8"])
  expect alert(tab) == "No room on the pallet"
  tab.click("Plank")
  expect alert(tab) == ""
  tab.click("Cancel")
  tab.click("Change E")
  for field in ["Width", "Depth"] { tab.type(field, "24") }
  tab.click("Save")
  expect saved_bench(tab).items[4].shape == :crate(24, 24)
  expect saved_bench(tab).poses == rows(3, 22, 24).poses() and reading(tab) == "280.0 in needed"
}

test "saving an item's form untouched changes nothing" {
  set_time_limit(120s)
  order = order_book.all[9]
  tab = open_bench(order.foreman_load())
  for item in order.items {
    tab.focus(piece(Str(item.name)))
    tab.click("Change")
    tab.click("Save")
    expect tab.count(css("dialog")) == 0 and tab.is_disabled("Undo")
  }
}

test "a corner's switch spikes that corner on the pallet, and only the outward ones have one" {
  tab = open_bench(Load.empty())
  (name, at) = each(
    ("top left", "-240 -200"),
    ("top right", "-80 -200"),
    ("top of the toe", "240 40"),
    ("bottom right", "240 200"),
    ("bottom left", "-240 200"),
  )
  tab.click("Add item")
  tab.type("Name", "Pew")

  // This is the place that an L has its inner corner in.
  tab.click("Spike the bottom right")
  tab.click("L")
  expect tab.count(css(".switch")) == 5
  tab.click("Spike the {name}")
  tab.click("Add")
  expect tab.attribute(css(".markers > g"), "transform") == "translate({at})"
}

test "an item can be written, spiked and slid by keyboard alone" {
  set_time_limit(120s)
  tab = open_bench(Load.empty())
  tab.press_in("Add item", "enter")
  tab.press("e")
  for _ in 0..7 { tab.press("tab") }
  tab.press("space")
  for _ in 0..4 { tab.press("tab") }
  for key in ["space", "enter", "left"] { tab.press(key) }
  expect saved_bench(tab).items
    == [Item { name: "e", shape: :crate(12, 12), is_wobbly: true, sharp_corners: [0] }]
  expect place_of(tab, "e") == "translate(-20 0) rotate(0)"
}

test "a form changes its own item, whatever another tab has removed meanwhile" {
  (tab, other) = (open_bench(row_of_three()), open_tab("/"))
  tab.click("Change B")
  other.click("Remove A")
  tab.click("Wobbly")
  tab.click("Save")
  expect listed(other) == ["B Held", "C Steady"]
  tab.click("Change B")
  other.click("Remove B")
  tab.click("Save")
  expect alert(tab) == "That item is no longer on the bench." and listed(other) == ["C Steady"]
}
