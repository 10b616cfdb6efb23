// What has to be in view together on a small screen. A touch screen gets larger buttons.
import test_tabs { BoundingBox, BrowserTab, css }
import ./earlier_saves { open_earlier_full_shelf }
import ./labels { Label }
import ./load { Load }
import ./order_book
import ./order_codes
import ./playing { alert, heading, is_inside, listed, reading, verdict, wrap_and_wait }
import ./samples { dozen_drums }
import ./storing { Save, open_bench, open_order }

with test_tabs

// Each match of each selector is wholly in a window of this size, and none covers another.
fn expect_in_view(tab: BrowserTab, size: (Int, Int), selectors: [Str]) {
  screen = BoundingBox { x: 0.0, y: 0.0, width: F64(size.0), height: F64(size.1) }
  var seen = List<BoundingBox>()
  for selector in selectors {
    boxes = tab.bounding_boxes(css(selector))
    for box in boxes {
      expect is_inside(box, screen)
      expect not seen.any(other => other.overlaps(box))
    }

    seen.extend(boxes)
  }
}

test "on an upright phone, the whole result shows above its buttons" {
  tab = open_order(7, order_book.all[7].foreman, has_touch: each(true, false))
  tab.resize(390, 800)
  wrap_and_wait(tab)
  expect verdict(tab) == "Shipped with 17.5 in left. That matches the foreman!"
  expect tab.texts(css(".actions button")) == ["Repack", "Next order"]
  expect_in_view(tab, (390, 800), [".verdict", ".actions"])
}

test "in any window, a button that can be pressed is in view with its verdict" {
  set_time_limit(120s)
  size = each((320, 568), (360, 640), (375, 553), (390, 800), (768, 1024), (800, 600), (1280, 800))
  tab = open_order(11, order_book.all[11].foreman, has_touch: true)
  tab.resize(size.0, size.1)
  tab.set_reduced_motion(true)
  expect_in_view(tab, size, [".verdict", ".actions"])
  tab.click("Wrap it")
  expect_in_view(tab, size, [".verdict", ".actions"])
  expect_in_view(tab, size, [".shipping-label", ".clipboard footer"])

  // The end of the list can be scrolled clear of them.
  tab.scroll_by(css(".score"), 0, 2000)
  expect_in_view(tab, size, [".best", ".clipboard footer"])
}

// A sideways phone has to show all of these at once. The pallet's shade is its whole square.
fn expect_all_in_view(tab: BrowserTab, size: (Int, Int)) {
  expect_in_view(tab, size, [
    "#stage .shade", ".measure", ".tools button", ".verdict", ".actions button", "header > *",
  ])
  expect_in_view(tab, size, ["#stage .shade", ".measure", ".tools", ".clipboard"])
  expect tab.bounding_boxes(css(".tools button")).size == 7
}

test "a sideways phone shows the pallet, the tape, the tools and the verdict together" {
  set_time_limit(120s)
  (size, least_pallet) = each(((844, 390), 273.6), ((667, 375), 263.0))
  tab = open_order(7, order_book.all[7].foreman, has_touch: each(true, false))
  tab.resize(size.0, size.1)
  expect reading(tab) == "17.5 in to spare" and tab.is_enabled("Wrap it")
  expect_all_in_view(tab, size)
  expect tab.bounding_box(css("#stage .shade")).width >= least_pallet
  wrap_and_wait(tab)
  expect tab.texts(css(".actions button")) == ["Repack", "Next order"]
  expect_all_in_view(tab, size)
}

test "every sideways phone shows it all, with the longest list and the longest verdict" {
  set_time_limit(120s)
  order = order_book.all[11]
  (poses, is_wrapped) =
    each((order.delivered, false), (order.foreman, false), (order.foreman, true))
  tab = open_order(11, poses, has_touch: true)
  if is_wrapped { wrap_and_wait(tab) }
  for size in [(568, 320), (640, 280), (640, 360), (740, 300), (896, 414), (932, 340), (956, 440)] {
    tab.resize(size.0, size.1)
    tab.scroll_by(css(".clipboard"), 0, -2000)
    expect_all_in_view(tab, size)
    expect tab.bounding_box(css("#stage .shade")).height >= 0.7 * F64(size.1)
    expect not tab.overflows_horizontally(css("html, .clipboard, .tools button, .actions button"))

    // The list scrolls to its end, and leaves the rest where it was.
    tab.scroll_by(css(".clipboard"), 0, 2000)
    expect_in_view(tab, size, ["#stage .shade", "header", "li:last-child", ".clipboard footer"])
  }
}

test "a small window shows the whole pallet, the tools and Wrap it together" {
  set_time_limit(120s)
  tab = open_order(10, order_book.all[10].foreman, has_touch: each(true, false))
  for size in [(800, 600), (896, 529), (600, 560), (896, 880), (700, 700), (600, 720)] {
    tab.resize(size.0, size.1)
    expect tab.is_enabled("Wrap it") and tab.bounding_boxes(css(".tools button")).size == 7
    expect_in_view(tab, size, ["#stage .shade", ".measure", ".tools button", ".clipboard footer"])
  }
}

test "the fullest bench fits a phone either way, and its order opens with the pallet in view" {
  set_time_limit(120s)
  size = each((360, 640), (390, 800), (568, 320), (844, 390))
  tab = open_bench(dozen_drums(10), has_touch: true)
  tab.resize(size.0, size.1)
  expect_in_view(tab, size, ["#stage .shade", ".measure", ".tools button", ".verdict", ".actions"])
  expect not tab.overflows_horizontally(css("html, .clipboard, .tools, .tools button, .name"))
  tab.type("Title", "W".repeat(24))
  tab.tap("Remove Long name 21")
  tab.tap("Publish")
  expect heading(tab) == "W".repeat(24) and not tab.overflows_horizontally(css("html, .clipboard"))
  expect_in_view(tab, size, ["#stage .shade", ".measure", ".tools button"])
  tab.tap("Orders")
  expect not tab.overflows_horizontally(css("dialog, .own .bay, .own-actions"))
}

test "on a phone, a finger can spike each corner of the thinnest plank, and a refusal is in view" {
  set_time_limit(120s)
  size = each((320, 568), (390, 800), (667, 375))
  tab = open_bench(Load.empty(), has_touch: true)
  tab.resize(size.0, size.1)
  tab.set_reduced_motion(true)
  for button in ["Add item", "Plank"] { tab.tap(button) }
  tab.type("Length", "40")
  tab.type("Width", "4")
  for corner in ["top left", "top right", "bottom right", "bottom left"] {
    tab.tap("Spike the {corner}")
  }

  switches = tab.bounding_boxes(css(".switch"))
  for box in switches {
    expect box.width >= 40.0 and switches.count(other => other.overlaps(box)) == 1
  }

  tab.tap("Add")
  expect alert(tab) == "A name needs 1 to 12 characters."
  expect_in_view(tab, size, ["dialog [role=alert]", "dialog footer button"])
  expect not tab.overflows_horizontally(css("dialog"))
  tab.type("Name", "Oar")
  tab.tap("Add")
  expect listed(tab) == ["Oar 4 bare corners"]
}

test "on a phone held either way, a finger renames the seventh of an earlier save's fifty orders" {
  set_time_limit(120s)
  size = each((390, 800), (667, 375))
  seventh = ".own [role=group]:nth-child(7)"
  tab = open_earlier_full_shelf()
  tab.resize(size.0, size.1)
  tab.set_reduced_motion(true)
  tab.tap("Orders")
  expect tab.count(css("button", text: "Rename")) == 50
    and tab.count(css(".own button", text: "Rename")) == 50
  tab.tap("Rename Zoë's band")
  tab.type("Title", "W".repeat(25))
  tab.tap("Save")
  expect_in_view(tab, size, [".rename-form"])
  expect_in_view(tab, size, [".rename-form :is(h2, label, [role=alert], button)"])
  expect tab.count(css(".rename-form :is(h2, label, [role=alert], button)")) == 5
  tab.type("Title", "W".repeat(24))
  tab.tap("Save")
  expect tab.count(css(".own .bay")) == 50
  expect tab.texts(css("{seventh} .bay")) == ["7. {"W".repeat(24)} ★★★ 14.5 in"]
  expect not tab.overflows_horizontally(css("dialog, .own .bay, .own-actions"))
  tab.tap("Delete {"W".repeat(24)}")
  tab.tap("Cancel")
  expect_in_view(tab, size, ["{seventh} .own-actions > button"])
  tab.tap(css("{seventh} button", text: "Copy link"))
  expect order_codes.read((tab.copied() else "").cut('=').1 else "")?.title == Label("W".repeat(24))
}

const app_styles: [u8] = embed "app.css"
const clipboard_styles: [u8] = embed "clipboard.css"
const toolbar_styles: [u8] = embed "toolbar.css"

// The condition of the sheet's first media rule that names this orientation.
fn condition_for(orientation: Str, styles: [u8]) -> Text {
  rules = styles.utf8_lossy().split_text("@media").list().map(rule => Text(rule.cut('{').0))
  rules.first_where(rule => rule.contains("orientation: {orientation}")) else panic("it has none")
}

test "the style sheets agree on when a phone is sideways, and when it's upright" {
  sideways = condition_for("landscape", app_styles)
  expect condition_for("landscape", clipboard_styles) == sideways
  expect condition_for("landscape", toolbar_styles) == sideways
  expect condition_for("portrait", clipboard_styles) == condition_for("portrait", app_styles)
}
