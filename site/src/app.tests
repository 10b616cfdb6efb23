import test_tabs { css, open_tab }

with test_tabs

test "the first order is on the pallet, with the film round the outside of its drums" {
  tab = open_tab("/")
  expect tab.count(css(".piece")) == 3
  corners = (tab.attribute(css(".band"), "points") else "").split(' ').list()

  // These are the oil's left, the molasses' top and the pickles' bottom, and then the oil's right.
  expect corners.has("-560,-230") and corners.has("400,-510") and corners.has("170,570")
  expect not corners.has("-160,-230")
}
