import test_tabs { css, open_tab }
import ./playing { drag, place_of, point_at, stage }

with test_tabs

test "a drum follows the pointer from where it was gripped, until it's let go" {
  tab = open_tab("/")
  drag(tab, (-300, -200), (-240, 100))
  point_at(tab, (-400, -400))
  expect place_of(tab, "Olive oil") == "translate(-300 70) rotate(0)"
}

test "a drum stops against another, and at the pallet's edge" {
  tab = open_tab("/")
  drag(tab, (-360, -230), (-200, -330))
  drag(tab, (-200, -330), (60, -330))
  expect place_of(tab, "Olive oil") == "translate(20 -330) rotate(0)"
  expect place_of(tab, "Molasses") == "translate(400 -330) rotate(0)"
  drag(tab, (170, 410), (1200, 410))
  expect place_of(tab, "Pickles") == "translate(560 410) rotate(0)"
}

test "a second finger does nothing, and an interrupted touch puts the drum back" {
  tab = open_tab("/")
  tab.finger_down(stage(), -360, -230)
  tab.finger_down(stage(), 170, 410, finger: 2)
  tab.finger_move(stage(), 400, 410, finger: 2)
  tab.finger_up(finger: 2)
  tab.finger_move(stage(), -360, 100)
  expect place_of(tab, "Pickles") == "translate(170 410) rotate(0)"
  expect place_of(tab, "Olive oil") == "translate(-360 100) rotate(0)"
  tab.cancel_touch()
  expect place_of(tab, "Olive oil") == "translate(-360 -230) rotate(0)"
}

test "pressing the bare pallet clears the selection" {
  tab = open_tab("/")
  drag(tab, (170, 410), (170, 410))
  expect tab.count(css(".selection")) == 1
  drag(tab, (0, 0), (0, 0))
  expect tab.count(css(".selection")) == 0
}
