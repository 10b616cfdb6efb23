import test_tabs { css, open_tab }
import ./order_book
import ./pieces { Pose }
import ./playing { drag, open_order, piece, place_of }

with test_tabs

test "each hint chalks one more item, and the next order starts clean" {
  tab = open_tab("/")
  tab.click("Hint")
  expect tab.texts(css(".chalk")) == ["Olive oil"]
  tab.click("Hint")
  tab.click("Hint")
  tab.press("h")
  expect tab.texts(css(".chalk")) == ["Olive oil", "Molasses", "Pickles"]
  expect tab.is_disabled("Hint")
  tab.click("Orders")
  tab.click(css(".bays button", showing: "Closing Time"))
  expect tab.count(css(".chalk")) == 0

  // The foreman has the desk at (-230, -160), turned three quarters of the way round.
  tab.press("h")
  outline = "-450,120 -450,-60 -190,-60 -190,-440 -10,-440 -10,120"
  expect tab.attribute(css(".chalk polygon"), "points") == outline
  expect tab.count(css(".chalk circle[cx='-10'][cy='120']")) == 1
}

test "a drum snaps to its chalk mark, until that's rubbed out" {
  tab = open_tab("/")
  mark = order_book.all[0].foreman[0].at
  tab.click("Hint")
  drag(tab, (400, -330), (500, -500))  // The molasses is delivered partly on that mark.
  drag(tab, (-360, -230), (mark.x - 10, mark.y))
  expect place_of(tab, "Olive oil") == "translate({mark.x} {mark.y}) rotate(0)"
  tab.click("Rub out")
  expect tab.count(css(".chalk")) == 0
  drag(tab, (mark.x, mark.y), (mark.x - 10, mark.y))
  expect place_of(tab, "Olive oil") == "translate({mark.x - 10} {mark.y}) rotate(0)"
}

test "an arrow key snaps a drum to its chalk mark too" {
  tab = open_order(0, [Pose(150, -95, 0), Pose(-400, -400, 0), Pose(-400, 400, 0)])
  tab.press("h")
  tab.press_in(piece("Olive oil"), "right")
  expect place_of(tab, "Olive oil") == "translate(177 -88) rotate(0)"
}
