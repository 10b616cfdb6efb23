import test_tabs { open_tab }
import ./order_book
import ./playing { piece, wrap_and_wait }
import ./storing { open_order }

test "the sound stays off once it's been turned off" with test_tabs {
  tab = open_tab("/")
  expect tab.attribute("Sound", "aria-pressed") == "true"
  tab.click("Sound")
  tab.reload()
  expect tab.attribute("Sound", "aria-pressed") == "false"
}

type Ear {}

Ear is Speaker {
  fn sound(self, _pitch: F64, _seconds: F64) {}
}

test "a grip and a wrap are heard just when the sound is on" with test_tabs, Speaker = Ear {} {
  set_time_limit(120s)
  tab = open_order(0, order_book.all[0].foreman)
  is_muted = each(false, true)
  if is_muted { tab.click("Sound") }
  tab.click(piece("Pickles"))
  expect Speaker.sound.calls.size == (if is_muted { 0 } else { 1 })
  wrap_and_wait(tab)
  expect if is_muted { Speaker.sound.calls.is_empty() } else { Speaker.sound.calls.size > 1 }
}

// A test can't drag with the right button, but it can hear the knock of a grip.
test "only the left button grips an item" with test_tabs, Speaker = Ear {} {
  tab = open_tab("/")
  tab.right_click(piece("Pickles"))
  expect Speaker.sound.calls.is_empty()
  tab.click(piece("Pickles"))
  expect Speaker.sound.calls.size == 1
}
