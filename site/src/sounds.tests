import test_tabs { css, open_tab, wait }
import ./order_book
import ./playing { close_row, link_to, piece, wrap_and_wait }
import ./samples { row_order }
import ./storing { open_order }

test "the sound stays off once it's been turned off" with test_tabs {
  tab = open_tab("/")
  expect tab.attribute("Sound", "aria-pressed") == "true"
  tab.click("Sound")
  tab.reload()
  expect tab.attribute("Sound", "aria-pressed") == "false"
}

type Ear {}

Ear is Speaker {
  fn sound(self, _pitch: F64, _seconds: F64) {}
}

test "a grip and a wrap are heard just when the sound is on" with test_tabs, Speaker = Ear {} {
  set_time_limit(120s)
  tab = open_order(0, order_book.all[0].foreman)
  is_muted = each(false, true)
  if is_muted { tab.click("Sound") }
  tab.click(piece("Pickles"))
  expect Speaker.sound.calls.size == (if is_muted { 0 } else { 1 })
  wrap_and_wait(tab)
  expect if is_muted { Speaker.sound.calls.is_empty() } else { Speaker.sound.calls.size > 1 }
}

// A test can't drag with the right button, but it can hear the knock of a grip.
test "only the left button grips an item" with test_tabs, Speaker = Ear {} {
  tab = open_tab("/")
  tab.right_click(piece("Pickles"))
  expect Speaker.sound.calls.is_empty()
  tab.click(piece("Pickles"))
  expect Speaker.sound.calls.size == 1
}

test "a wrap sounds one low thud, and then a rising chime for each star"
    with test_tabs, Speaker = Ear {} {
  set_time_limit(120s)
  (gap, score, stars) = each((4, "0.0", 1), (2, "4.0", 2), (0, "8.0", 3))
  tab = open_tab(link_to(row_order("Row")))
  tab.set_reduced_motion(true)
  close_row(tab, gap: gap)
  tab.click("Wrap it")
  wait(5s)
  expect tab.texts(css(".score")) == ["{score} in left on the roll"]
  expect Speaker.sound.calls.map(call => call.args.pitch)
    == [95.0, 523.25, 659.25, 783.99][..1 + stars]
}
