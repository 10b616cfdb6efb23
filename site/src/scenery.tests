import test_tabs { BrowserTab, css, wait }
import ./order_book
import ./playing { is_inside, stage }
import ./storing { open_order }

with test_tabs

test "the window's edge doesn't cut off the roll of film" {
  tab = open_order(11, order_book.all[11].delivered)
  tab.resize(1280, 800)
  tab.click("Hint")
  expect not tab.is_visible(css(".spool")) or tab.bounding_box(css(".spool")).x >= 0.0
}

// Beyond the stage is either the window's edge or a control.
fn expect_no_cut_roll(tab: BrowserTab) {
  for (width, height) in [(390, 800), (667, 375), (800, 600), (1280, 800), (1920, 1080)] {
    tab.resize(width, height)
    expect not tab.is_visible(css(".spool"))
      or is_inside(tab.bounding_box(css(".spool")), tab.bounding_box(stage()))
  }
}

test "in any window the roll is whole or not there, and it's there for the spin" {
  set_time_limit(120s)
  tab = open_order(0, order_book.all[0].foreman)
  expect_no_cut_roll(tab)
  tab.set_frame_rate(4)
  tab.click("Wrap it")
  wait(1s)
  expect_no_cut_roll(tab)
  expect tab.is_visible(css(".spool"))
  wait(4s)
  expect_no_cut_roll(tab)
}
