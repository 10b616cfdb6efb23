import test_tabs { css, open_tab, wait }
import ./playing {
  carry, choose, drag, huddle_drums, piece, place_of, point_at, reading, verdict, wrap_and_wait,
}
import ./samples { near_misses }
import ./storing { Save, open_order, open_saved }

with test_tabs

test "a load can't be wrapped until it passes, and then what's left is the score" {
  set_time_limit(120s)
  tab = open_tab("/")
  expect tab.is_disabled("Wrap it")
  huddle_drums(tab)
  wrap_and_wait(tab)
  expect tab.texts(css(".score")) == ["7.9 in left on the roll"]
  expect tab.name_of(css(".shipping-label .stars")) == "3 of 3 stars"
  expect verdict(tab) == "Shipped with 7.9 in left. The foreman saves 1.3 in more."
  tab.click("Next order")
  expect tab.is_visible("Elbow Room") and tab.count(css(".score")) == 0
  expect tab.is_disabled("Undo") and tab.is_disabled("Wrap it")
}

test "any one fault is enough to stop a wrap" {
  miss = near_misses()[each(0..3)]
  tab = open_order(miss.order_index, miss.poses)
  expect verdict(tab) == "Not yet: {miss.fault}."
  expect tab.is_disabled("Wrap it")
}

test "nothing moves a load that's spinning or wrapped, until it's repacked" {
  set_time_limit(120s)
  tab = open_tab("/")
  huddle_drums(tab)
  tab.set_frame_rate(4)
  tab.click("Wrap it")
  for pause in [1s, 4s] {
    wait(pause)
    tab.press("ctrl+z")
    tab.press("down")
    drag(tab, (0, 150), (0, 500))
    expect reading(tab) == "7.9 in to spare" and tab.is_disabled("Start over")
  }

  tab.click("Repack")
  tab.press_in(piece("Pickles"), "down")
  expect place_of(tab, "Pickles") == "translate(0 229) rotate(0)"
}

test "someone who prefers less motion gets the score without the spin" {
  tab = open_tab("/")
  tab.set_reduced_motion(true)
  huddle_drums(tab)
  tab.click("Wrap it")
  expect tab.texts(css(".score")) == ["7.9 in left on the roll"]
}

test "the film runs out to the roll as the pallet turns, and ends where the band was" {
  tab = open_order(0, [Pose(-200, -100, 0), Pose(180, -100, 0), Pose(0, 254, 0)])
  band = tab.attribute(css(".band"), "points")
  tab.set_frame_rate(4)
  tab.click("Wrap it")
  wait(1s)
  expect tab.count(css("g[transform^='rotate(-'] polyline.strand")) == 1
  wait(4s)
  expect band is not none and tab.attribute(css("polygon.strand"), "points") == band

  // This loose huddle leaves 4.2 inches, which is under half of the foreman's 9.2.
  expect tab.name_of(css(".shipping-label .stars")) == "1 of 3 stars"
}

test "a wrapped crate can't be picked and turned" {
  tab = open_order(2, order_book.all[2].foreman)
  wrap_and_wait(tab)
  tab.focus(piece("Nails"))
  tab.scroll_by(playing.stage(), 0, 100)
  tab.click("Repack")
  expect place_of(tab, "Nails") == "translate(132 -119) rotate(225)"
  expect tab.count(css(".selection")) == 0
}

test "putting the best back unwraps the load that it replaces" {
  var save = Save {}
  save.drafts["three-drums"] = [Pose(-200, -100, 0), Pose(180, -100, 0), Pose(0, 254, 0)]
  save.bests["three-drums"] = order_book.all[0].foreman
  tab = open_saved(save)
  tab.set_frame_rate(4)
  tab.click("Wrap it")
  wait(each(1s, 5s))
  tab.click("Put it back")
  wait(5s)
  expect reading(tab) == "9.2 in to spare" and tab.count(css(".score")) == 0
  expect tab.is_enabled("Wrap it")
}

// In the next tests, one hand is on the mouse while the other works the keyboard.

test "wrapping in the middle of a drag sets the drum down first" {
  tab = open_order(0, [Pose(-200, -100, 0), Pose(180, -100, 0), Pose(0, 500, 0)])
  carry(tab, (0, 500), (0, 209))
  tab.press_in("Wrap it", "enter")
  point_at(tab, (0, 400))
  tab.pointer_up()
  expect reading(tab) == "7.9 in to spare" and verdict(tab) == "Stand clear of the turntable."
  tab.reload()
  expect reading(tab) == "7.9 in to spare" and tab.is_visible("Your best: 7.9 in")
}

test "starting over, or redoing, in the middle of a drag ends it" {
  (button, place) = each(("Start over", "170 410"), ("Redo", "300 300"))
  tab = open_tab("/")
  tab.press_in(piece("Pickles"), "left")
  tab.click("Undo")
  carry(tab, (170, 410), (300, 300))
  tab.press_in(button, "enter")
  point_at(tab, (0, 400))
  expect place_of(tab, "Pickles") == "translate({place}) rotate(0)"
}

test "changing orders in the middle of a drag leaves that drag with its own order" {
  tab = open_tab("/")
  carry(tab, (170, 410), (300, 300))
  tab.press_in("Orders", "enter")
  tab.press_in(css(".bays button", showing: "Elbow Room"), "enter")
  point_at(tab, (0, 400))
  tab.press("escape")
  tab.pointer_up()
  expect place_of(tab, "Glue") == "translate(350 -500) rotate(0)" and tab.is_disabled("Undo")
  choose(tab, "Three Drums")
  expect place_of(tab, "Pickles") == "translate(300 300) rotate(0)"
}
