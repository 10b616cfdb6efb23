import random
import test_tabs { BrowserTab, css, open_tab, role, wait }
import ./pieces { Pose }
import ./order_book
import ./compass
import ./playing { carry, drag, listed, piece, place_of, point_at, stage, verdict }
import ./storing { open_order }

with test_tabs

test "a drum follows the pointer from where it was gripped, until it's let go" {
  tab = open_tab("/")
  drag(tab, (-300, -200), (-240, 100))
  point_at(tab, (-400, -400))
  expect place_of(tab, "Olive oil") == "translate(-300 70) rotate(0)"
}

test "a drum stays under the pointer in a tall window, and in a wide one" {
  tab = open_tab("/")
  (width, height) = each((1000, 1400), (1600, 700))
  tab.resize(width, height)
  drag(tab, (-300, -200), (-240, 100))
  expect place_of(tab, "Olive oil") == "translate(-300 70) rotate(0)"
}

test "a drum stops against another, and at the pallet's edge" {
  tab = open_tab("/")
  drag(tab, (-360, -230), (-200, -330))
  drag(tab, (-200, -330), (60, -330))
  expect place_of(tab, "Olive oil") == "translate(20 -330) rotate(0)"
  expect place_of(tab, "Molasses") == "translate(400 -330) rotate(0)"
  drag(tab, (170, 410), (1200, 410))
  expect place_of(tab, "Pickles") == "translate(560 410) rotate(0)"
}

test "a finger keeps hold of a drum through a long drag" {
  tab = open_tab("/")
  tab.finger_down(stage(), 170, 410)
  for x in [150, 100, 0, -200] { tab.finger_move(stage(), F64(x), 410) }
  tab.finger_up()
  expect place_of(tab, "Pickles") == "translate(-200 410) rotate(0)"
}

test "a second finger does nothing, and an interrupted touch puts the drum back" {
  tab = open_tab("/")
  tab.finger_down(stage(), -360, -230)
  tab.finger_down(stage(), 170, 410, finger: 2)
  tab.finger_move(stage(), 400, 410, finger: 2)
  tab.finger_up(finger: 2)
  tab.finger_move(stage(), -360, 100)
  expect place_of(tab, "Pickles") == "translate(170 410) rotate(0)"
  expect place_of(tab, "Olive oil") == "translate(-360 100) rotate(0)"
  tab.cancel_touch()
  expect place_of(tab, "Olive oil") == "translate(-360 -230) rotate(0)"
}

test "pressing the bare pallet clears the selection" {
  tab = open_tab("/")
  drag(tab, (170, 410), (170, 410))
  expect tab.count(css(".selection")) == 1
  drag(tab, (0, 0), (0, 0))
  expect tab.count(css(".selection")) == 0
}

// The third order, with the crate of nails at the top. Its two sharp corners face upward.
fn open_nails() -> BrowserTab {
  open_order(2, [
    Pose(0, -300, 0), Pose(-400, 200, 0), Pose(400, 200, 0),
    Pose(0, 500, 0),
  ])
}

test "the selection is drawn round the item that's picked" {
  tab = open_nails()
  tab.focus(piece("Skirting"))
  expect tab.attribute(css(".selection"), "points") == "-260,450 260,450 260,550 -260,550"
}

test "turning the nails inward by the knob buries them, in one step" {
  tab = open_nails()
  expect listed(tab) == ["Nails 2 bare corners", "Primer Held", "Gloss Held", "Skirting Steady"]
  expect verdict(tab) == "Not yet: the film won't reach, 2 corners are bare."
  tab.click(piece("Nails"))
  carry(tab, (281, -300), (0, 0))
  expect listed(tab)[0] == "Nails 1 bare corner"
  expect tab.attribute(css("#stage g:has(> .bare)"), "transform") == "translate(160 -460)"
  point_at(tab, (-300, -300))
  tab.pointer_up()
  expect listed(tab)[0] == "Nails Buried" and tab.count(css("#stage .bare")) == 0
  tab.click("Undo")
  expect place_of(tab, "Nails") == "translate(0 -300) rotate(0)"
}

// The tacks are at (-280, -510), and the middle of their knob is at (-122, -601).
test "a knob that's taken by its edge doesn't turn the item at the first twitch" {
  tab = open_order(10, order_book.all[10].delivered)
  tab.focus(piece("Tacks"))
  carry(tab, (-105, -571), (-104, -568))
  expect place_of(tab, "Tacks") == "translate(-280 -510) rotate(330)"
  point_at(tab, (-98, -475))
  expect place_of(tab, "Tacks") == "translate(-280 -510) rotate(0)"
  point_at(tab, (-105, -571))
  tab.pointer_up()
  expect place_of(tab, "Tacks") == "translate(-280 -510) rotate(330)" and tab.is_disabled("Undo")
}

test "wherever a knob is taken, its item turns as far as the pointer has gone round" {
  set_time_limit(120s)

  // Near the pallet's edge, the knob is at the crate's other end.
  (start, knob) = each((Pose(0, -300, 6), Point(0, 281)), (Pose(480, -300, 0), Point(-281, 0)))
  tab = open_order(2, [start, Pose(-400, 200, 0), Pose(400, 200, 0), Pose(0, 500, 0)])
  tab.focus(piece("Nails"))
  var dice = random.new(1)
  for bearing in 0..compass.bearings by 6 {
    taken = knob.plus(compass.toward(bearing, 48))
    point_at(tab, (start.at.x + taken.x, start.at.y + taken.y))
    tab.pointer_down()
    for error in [-6, 6] {
      notches = dice.below(24)
      angle = (taken.degrees() + F64(15 * notches + error)).to_radians()
      distance = F64(150 + dice.below(200))
      pointer = start.at.plus(Point.nearest(distance * angle.cos(), distance * angle.sin()))
      point_at(tab, (pointer.x, pointer.y))
      expect place_of(tab, "Nails") == drawing.placement(start.turned(notches))
    }

    tab.press("escape")
    tab.pointer_up()
  }
}

test "the keys and the buttons turn a crate, and a drum has no knob" {
  tab = open_nails()
  tab.focus(piece("Nails"))
  for (key, degrees) in [("q", 345), ("r", 75), ("e", 90)] {
    tab.press(key)
    expect place_of(tab, "Nails") == "translate(0 -300) rotate({degrees})"
  }

  for (button, degrees) in [("Turn right", 105), ("Turn left", 90)] {
    tab.click(button)
    expect place_of(tab, "Nails") == "translate(0 -300) rotate({degrees})"
  }

  expect tab.count(css(".knob")) == 1
  tab.focus(piece("Gloss"))
  expect tab.count(css(".knob")) == 0 and tab.is_disabled("Turn left")
}

test "the wheel turns a crate in the middle of a drag, and small scrolls add up" {
  tab = open_nails()
  carry(tab, (0, -300), (0, 0))
  for _ in 0..3 { tab.scroll_by(piece("Nails"), 0, 20) }
  tab.pointer_up()
  expect place_of(tab, "Nails") == "translate(0 0) rotate(15)"
  tab.click("Undo")
  expect place_of(tab, "Nails") == "translate(0 -300) rotate(0)" and tab.is_disabled("Undo")
}

test "leaving the page in the middle of a drag sets the drum down" {
  tab = open_tab("/")
  carry(tab, (170, 410), (300, 300))
  tab.hide()
  tab.show()
  point_at(tab, (0, 400))
  expect place_of(tab, "Pickles") == "translate(300 300) rotate(0)"
}

// When a context menu swallows the button's release, this event is all that Chromium sends.
test "a drum is set down when the browser takes the pointer away" {
  tab = open_tab("/")
  carry(tab, (170, 410), (300, 300))
  tab.fire_event(stage(), "lostpointercapture")
  point_at(tab, (0, 400))
  expect place_of(tab, "Pickles") == "translate(300 300) rotate(0)"
}

type Ending = released | escaped | hidden | canceled | taken_away

test "however a gesture ends, the pointer moves and turns nothing afterward" {
  set_time_limit(120s)
  tab = open_nails()
  tab.focus(piece("Nails"))
  (body_x, knob_x) = (0, 281)
  carry(tab, (each(body_x, knob_x), -300), (0, 0))
  expect place_of(tab, "Nails") != "translate(0 -300) rotate(0)"
  match Ending.all[each(0..Ending.all.size)] {
    :released => tab.pointer_up()
    :escaped => tab.press("escape")
    :hidden => {
      tab.hide()
      tab.show()
    }
    :canceled => tab.fire_event(stage(), "pointercancel")
    :taken_away => tab.fire_event(stage(), "lostpointercapture")
  }

  place = place_of(tab, "Nails")
  point_at(tab, (-400, -500))
  expect place_of(tab, "Nails") == place
}

const no_room = "No room to turn"

// In the foreman's Hedgehog, the tacks are boxed in at (173, -118), with their knob to the left.
fn open_tacks() -> BrowserTab {
  tab = open_order(10, order_book.all[10].foreman)
  tab.focus(piece("Tacks"))
  tab
}

test "a refused turn says so, until another item is picked" {
  tab = open_tacks()
  tab.press("e")
  expect tab.is_visible(no_room)
  tab.click(piece("Gatepost"))
  expect not tab.is_visible(no_room)
}

type Turner = key | quarter_key | button | wheel | knob

test "however a turn is refused, an alert stays by the item, and nothing else changes" {
  set_time_limit(120s)
  tab = open_tacks()
  (width, height) = each((1280, 800), (390, 800))
  tab.resize(width, height)
  match Turner.all[each(0..Turner.all.size)] {
    :key => tab.press("q")
    :quarter_key => tab.press_in(piece("Saw blades"), "r")
    :button => tab.click("Turn right")
    :wheel => tab.scroll_by(piece("Tacks"), 0, 100)
    :knob => drag(tab, (-9, -118), (-3, -165))
  }

  wait(1m)
  expect tab.texts(role(:alert)) == [no_room]
  expect tab.is_disabled("Undo") and playing.reading(tab) == "19.3 in to spare"
  (alert, item) = (tab.bounding_box(role(:alert)), tab.bounding_box(css(".picked")))
  expect (alert.x + alert.width / 2.0).is_near(item.x + item.width / 2.0, 2.0)
  expect 0.0 <= item.y - (alert.y + alert.height) <= 40.0
}

type Sequel = key | button | press_item | press_pallet | bare_click | bare_focus

test "whatever the player does after a refused turn, the alert goes" {
  set_time_limit(120s)
  tab = open_tacks()
  tab.press("e")
  expect tab.is_visible(no_room)
  match Sequel.all[each(0..Sequel.all.size)] {
    :key => tab.press(each("left", "shift+up", "r", "h", "escape", "ctrl+z"))
    :button => tab.click(each("Hint", "Start over", "Wrap it", "Orders", "Sound"))
    :press_item => carry(tab, (173, -118), (173, -118))
    :press_pallet => carry(tab, (600, 600), (600, 600))
    // A screen reader can do these two with no key and no pointer.
    :bare_click => tab.fire_event("Hint", "click")
    :bare_focus => tab.focus(piece("Gatepost"))
  }

  expect not tab.is_visible(no_room)
}

test "an item that's under the alert can still be picked" {
  tab = open_tacks()
  tab.resize(390, 800)
  tab.press("e")
  drag(tab, (155, -318), (155, -318))
  expect tab.name_of(css(".picked")) == "Wax"
}

test "the alert of a refused turn goes when the knob comes back, or another tab moves the load" {
  tab = open_tacks()
  carry(tab, (-9, -118), (-3, -165))
  expect tab.is_visible(no_room)
  if each(true, false) { point_at(tab, (-9, -118)) } else { open_tab("/").click("Start over") }
  expect not tab.is_visible(no_room)
}
