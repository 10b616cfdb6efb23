import test_tabs { css, open_tab }
import ./order_book
import ./playing { carry, drag, piece, place_of, point_at, reading }
import ./storing { open_order }

with test_tabs

const delivered = "translate(170 410) rotate(0)"

test "the arrows slide the piece that has the focus by an inch, or by a tick with Shift" {
  tab = open_tab("/")
  (key, x, y) = each(("left", -21, 0), ("right", 21, 0), ("up", 0, -21), ("down", 0, 21))
  tab.press_in(piece("Pickles"), key)
  tab.press("shift+{key}")
  expect place_of(tab, "Pickles") == "translate({170 + x} {410 + y}) rotate(0)"
}

test "a whole drag is one step to undo, and a press that moves nothing is none" {
  tab = open_tab("/")
  drag(tab, (170, 410), (170, 410))
  expect tab.is_disabled("Undo")
  carry(tab, (170, 410), (200, 300))
  point_at(tab, (300, 300))
  tab.pointer_up()
  tab.click("Undo")
  expect place_of(tab, "Pickles") == delivered and tab.is_disabled("Undo")
  tab.click("Redo")
  expect place_of(tab, "Pickles") == "translate(300 300) rotate(0)"
}

test "Escape or Undo in the middle of a drag ends it, and puts just that back" {
  tab = open_tab("/")
  drag(tab, (170, 410), (100, 400))
  carry(tab, (100, 400), (300, 300))
  tab.press(each("escape", "ctrl+z"))
  point_at(tab, (400, 400))
  tab.pointer_up()
  expect place_of(tab, "Pickles") == "translate(100 400) rotate(0)"
}

test "starting over can be undone" {
  tab = open_tab("/")
  expect tab.is_disabled("Start over")
  tab.press_in(piece("Pickles"), "left")
  tab.click("Start over")
  expect place_of(tab, "Pickles") == delivered
  tab.press("ctrl+z")
  expect place_of(tab, "Pickles") == "translate(150 410) rotate(0)"
}

test "Escape clears the selection" {
  tab = open_tab("/")
  tab.focus(piece("Pickles"))
  expect tab.count(css(".selection")) == 1
  tab.press("escape")
  expect tab.count(css(".selection")) == 0
}

test "wherever Tab has got to, after Escape no key moves an item" {
  set_time_limit(120s)
  tab = open_order(1, order_book.all[1].delivered)
  for _ in 0..14 {
    tab.press("tab")
    tab.press("escape")
    for command in all { tab.press(command.keys.replace("mod", "ctrl")) }
    expect tab.is_disabled("Undo") and tab.is_disabled("Start over")
  }
}

test "a small turn doesn't throw the tacks out of the huddle" {
  tab = open_order(10, order_book.all[10].foreman)
  tab.press_in(piece("Tacks"), "e")
  expect place_of(tab, "Tacks") == "translate(173 -118) rotate(180)"
  expect reading(tab) == "19.3 in to spare" and tab.is_disabled("Undo")
}

test "the guitar still backs away to turn, in one step" {
  tab = open_order(7, order_book.all[7].foreman)
  tab.press_in(piece("Guitar"), "e")
  expect place_of(tab, "Guitar") == "translate(-36 420) rotate(195)"
  expect not tab.is_visible("No room to turn")
  tab.click("Undo")
  expect place_of(tab, "Guitar") == "translate(-36 350) rotate(180)" and tab.is_disabled("Undo")
}
