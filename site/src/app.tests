import test_tabs { css, open_tab, role, wait }
import ./order_book
import ./playing { drag, heading, listed, piece, reading, verdict, wrap_and_wait }
import ./storing { open_order }

with test_tabs

test "the first order is on the pallet, with the film round the outside of its drums" {
  tab = open_tab("/")
  expect tab.count(css(".piece")) == 3
  corners = (tab.attribute(css(".band"), "points") else "").split(' ').list()

  // These are the oil's left, the molasses' top and the pickles' bottom, and then the oil's right.
  expect corners.has("-560,-230") and corners.has("400,-510") and corners.has("170,570")
  expect not corners.has("-160,-230")
}

test "README.md's first order goes as it says" {
  set_time_limit(120s)
  tab = open_tab("/")
  expect heading(tab) == "Three Drums" and reading(tab) == "55.3 in short"
  tab.click(piece("Molasses"))
  for _ in 0..20 { tab.press("left") }
  tab.click(piece("Pickles"))
  for _ in 0..15 { tab.press("left") }
  for _ in 0..20 { tab.press("up") }
  expect reading(tab) == "7.3 in to spare"
  wrap_and_wait(tab)
  expect tab.name_of(css(".shipping-label .stars")) == "3 of 3 stars"
  expect verdict(tab) == "Shipped with 7.3 in left. The foreman saves 1.9 in more."
}

test "the band, and the dashes where it falls short, follow the path that's judged" {
  order = order_book.all[1]
  tab = open_order(1, order.delivered)
  bends = order.inspect(order.as_delivered()).path.map(edge => "{edge.from.x},{edge.from.y}")
  expect tab.attribute(css(".band"), "points") == bends.join(" ")
  expect tab.attribute(css(".shortfall"), "points") == bends.join(" ")
}

test "the band is solid for just the length of the roll" {
  tab = open_tab("/")
  expect tab.attribute(css("#stage g[stroke-dasharray]"), "stroke-dasharray") == "2400 99999"
}

test "a small drum between two larger ones is loose, and a line shows the way to the film" {
  tab = open_tab("/")
  drag(tab, (-360, -230), (-400, 0))
  drag(tab, (400, -330), (400, 20))
  drag(tab, (170, 410), (0, 30))
  expect listed(tab) == ["Olive oil Held", "Molasses Held", "Pickles Loose"]
  expect verdict(tab) == "Not yet: the film won't reach, 1 item is loose."
  expect tab.attribute(css(".gap"), "y1") == "190" and tab.attribute(css(".gap"), "y2") == "200"
  drag(tab, (0, 30), (0, 40))
  expect listed(tab)[2] == "Pickles Held" and tab.count(css(".gap")) == 0
}

test "the longest order fits a small phone" {
  tab = open_order(11, order_book.all[11].delivered)
  tab.resize(340, 640)
  expect not tab.overflows_horizontally(css("html"))
  expect not tab.overflows_horizontally(css(".tools"))
}

test "on a phone, a load that's ready can be wrapped without scrolling" {
  tab = open_order(11, order_book.all[11].foreman)
  tab.resize(360, 640)
  button = tab.bounding_box("Wrap it")
  expect button.y + button.height <= 640.0 and not button.overlaps(tab.bounding_box(css(".tools")))
}

test "the page survives a player who presses things at random" {
  set_time_limit(120s)
  open_order(2, order_book.all[2].foreman).run_random_steps(40)
}

test "Tab brings up every tooltip that the pointer can" {
  set_time_limit(120s)
  tab = open_tab("/")
  var shown = Set<Text>()
  for _ in 0..20 {
    tab.press("tab")
    wait(1s)
    for tip in tab.texts(role(:tooltip)) { shown.add(tip) }
  }

  expect shown.size == tab.count(css("[data-tip]"))
}
