import test_tabs { css, open_tab, role, wait }
import ./order_book
import ./pieces { Pose }
import ./playing { huddle_drums, piece, reading, verdict }
import ./storing { open_order }

with test_tabs

test "the keyboard can find out what three stars take" {
  tab = open_tab("/")
  tab.focus(css(".goal", text: "★★★"))
  wait(1s)
  expect tab.texts(role(:tooltip)) == ["6.9 in to spare"]
}

test "the tape follows the film, from far short to three stars" {
  tab = open_tab("/")

  // The drums' middles are 38.33, 38.75 and 41.55 inches apart, and the arcs come to 56.6.
  expect reading(tab) == "55.3 in short" and verdict(tab) == "Not yet: the film won't reach."
  expect tab.is_visible("Film: 3 yd 12 in") and tab.count(css(".goal.reached")) == 0
  huddle_drums(tab)
  expect reading(tab) == "7.9 in to spare"
  expect verdict(tab) == "Ready to wrap, or squeeze it for more."
  expect tab.texts(css(".goal.reached")) == ["★", "★★", "★★★"]
}

test "a load that needs the whole roll isn't short, and earns a star" {
  tab = open_order(0, [Pose(-200, -100, 0), Pose(180, -100, 0), Pose(0, 303, 0)])
  expect reading(tab) == "0.0 in to spare" and tab.texts(css(".goal.reached")) == ["★"]
  expect tab.is_enabled("Wrap it")
  tab.press_in(piece("Pickles"), "shift+down")
  expect reading(tab) == "0.1 in short" and tab.count(css(".goal.reached")) == 0
  expect tab.is_disabled("Wrap it")
}

test "the needle stands at the spare length on the tape's own scale" {
  tab = open_order(11, order_book.all[11].foreman)
  expect reading(tab) == "22.0 in to spare"
  needle = tab.bounding_box(css(".needle"))
  expect tab.bounding_boxes(css(".inch"))[22].x.is_near(needle.x + needle.width / 2.0, 1.0)
}

test "each goal stands at its own length on the tape's scale" {
  tab = open_order(11, order_book.all[11].foreman)
  inches = tab.bounding_boxes(css(".inch"))
  inch = (inches[20].x - inches[0].x) / 20.0
  goals = tab.bounding_boxes(css(".goal")).map(goal => goal.x + goal.width / 2.0 - inches[0].x)
  expect goals.map(x => (x / inch).round_to(1)) == [0.0, 11.0, 16.5, 22.0]
}
