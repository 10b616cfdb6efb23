import test_tabs { BrowserTab, css }
import ./pieces { Pose }
import ./playing { listed, verdict }
import ./storing { open_order }

with test_tabs

// The museum's loan, set out square. The portrait's far side holds the film along the top, and the
// harpoon's along the bottom. The sphinx and the urn hold it out at the sides, and the meteorite,
// the vase and the clock stand well inside.
fn open_museum() -> BrowserTab {
  open_order(9, [
    Pose(0, 0, 0), Pose(-440, 0, 0), Pose(0, 600, 0), Pose(0, -600, 0),
    Pose(0, 300, 0), Pose(500, 0, 0), Pose(0, -300, 0),
  ])
}

// Whether the marks that match `kind` are at these spots, and nowhere else.
fn are_at(tab: BrowserTab, kind: Str, spots: [(Int, Int)]) -> Bool {
  tab.count(css(".markers {kind}")) == spots.size and spots.all(((x, y)) => {
    tab.count(css(".markers [transform='translate({x} {y})'] > {kind}")) == 1
  })
}

test "the packing list says how each item stands" {
  tab = open_museum()
  expect listed(tab) == [
    "Meteorite Buried", "Sphinx 1 bare corner", "Harpoon 2 bare corners", "Portrait Held",
    "Ming vase Loose", "Urn Held", "Clock Loose",
  ]
  expect verdict(tab) == "Not yet: the film won't reach, 2 items are loose, 3 corners are bare."
  expect tab.texts(css(".stamp.fault")) == ["1 bare corner", "2 bare corners", "Loose", "Loose"]
}

test "each sharp corner has a spike, which shows whether that corner is bare" {
  tab = open_museum()
  expect are_at(tab, ".corner.bare", [(-720, -200), (320, 560), (320, 640)])
  expect are_at(tab, ".corner:not(.bare)", [
    (-120, -120), (120, -120), (120, 120), (-120, 120), (-160, 20),
  ])
}

test "each wobbly item has a tag where it's nearest the film, and only the loose ones wobble" {
  tab = open_museum()
  expect are_at(tab, ".tag:not(.loose)", [(-240, -640), (650, 0)])
  expect are_at(tab, ".tag.loose", [(0, 420), (-100, -400)])
  expect tab.texts(css(".wobbling")) == ["Ming vase", "Clock"]
}

test "the spikes reach two inches, as far as a corner has to be buried" {
  points = open_museum().attribute(css(".markers g:last-child > .corner polygon"), "points") else ""
  expect ["40,0", "0,40", "-40,0", "0,-40"].all(tip => points.split(' ').list().has(tip))
}
