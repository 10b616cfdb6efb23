// Writing an order at the bench, through the page.
import test_tabs { css, open_tab }
import ./order_book
import ./playing {
  carry, drag, heading, listed, open_bench, open_saved, piece, place_of, point_at, reading,
  start_bench_from,
}
import ./progress { Progress }
import ./samples { row_of_three, shelf_of }

with test_tabs

test "the bench is empty at first, and no key does anything there" {
  tab = open_tab("/")
  tab.click("Orders")
  tab.click("Write an order")
  for key in ["h", "e", "left", "ctrl+z"] { tab.press(key) }
  expect reading(tab) == "0.0 in needed" and tab.count(css(".piece")) == 0
  expect tab.is_visible("0 of 12 items") and tab.is_disabled("Undo")
}

test "the bench copies a load as it stands, and its moves don't reach that order" {
  set_time_limit(120s)
  tab = open_tab("/")
  tab.press_in(piece("Pickles"), "left")
  tab.click("Hint")
  start_bench_from(tab, "Three Drums")
  expect place_of(tab, "Pickles") == "translate(150 410) rotate(0)"
    and tab.count(css(".chalk")) == 0
  drag(tab, (150, 410), (0, 300))
  tab.reload()
  expect heading(tab) == "The bench" and place_of(tab, "Pickles") == "translate(0 300) rotate(0)"
  tab.click("Orders")
  tab.click(css("button.bay", showing: "Three Drums"))
  expect place_of(tab, "Pickles") == "translate(150 410) rotate(0)"
}

test "the bench can copy one of the player's own orders" {
  tab = open_saved(Progress {}, own: shelf_of(1))
  start_bench_from(tab, "Row 1")
  expect reading(tab) == "120.0 in needed" and tab.is_visible("Film: 3 yd 24 in")
}

test "the bench marks loose items and bare corners as play does" {
  tab = open_saved(Progress { current: "closing-time" })
  marks = (listed(tab), tab.count(css(".markers .loose")), tab.count(css(".markers .bare")))
  expect marks.1 > 0 and marks.2 > 0
  start_bench_from(tab, "Closing Time")
  expect (listed(tab), tab.count(css(".markers .loose")), tab.count(css(".markers .bare"))) == marks
}

test "Undo covers a turn, a removal and starting afresh" {
  tab = open_bench(row_of_three())
  tab.press_in(piece("C"), "r")
  tab.click("Remove A")
  tab.click("Start afresh")
  tab.click("Empty pallet")
  expect listed(tab) == []
  tab.click("Undo")
  expect listed(tab) == ["B Steady", "C Steady"] and reading(tab) == "60.0 in needed"
  tab.click("Undo")
  expect listed(tab).size == 3 and place_of(tab, "C") == "translate(200 0) rotate(90)"
  tab.click("Undo")
  expect place_of(tab, "C") == "translate(200 0) rotate(0)" and tab.is_disabled("Undo")
}

test "the selection stays with its item while others come and go" {
  tab = open_bench(row_of_three())
  tab.focus(piece("C"))
  for button in ["Remove A", "Undo", "Redo"] {
    tab.click(button)
    expect tab.texts(css("li.selected")) == ["C Steady"]
  }

  tab.click("Remove C")
  expect tab.count(css(".selection")) == 0 and tab.is_disabled("Turn left")
}

test "two tabs share one bench, even if one removes what the other is dragging" {
  dragging = open_bench(row_of_three())
  other = open_tab("/")
  dragging.press_in(piece("A"), "up")
  carry(dragging, (200, 0), (400, 300))
  other.click("Remove C")
  point_at(dragging, (0, 400))
  dragging.pointer_up()
  expect listed(dragging) == ["A Steady", "B Steady"] and dragging.is_disabled("Undo")
  expect place_of(other, "A") == "translate(-200 -20) rotate(0)"
}
