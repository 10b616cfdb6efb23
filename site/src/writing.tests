// Writing an order at the bench, through the page.
import test_tabs { css, open_tab }
import ./earlier_saves { open_in_each_version }
import ./order_book
import ./playing {
  alert, carry, choose, drag, go_to_bench, heading, listed, own_titles, piece, place_of, point_at,
  publish_as, reading, start_bench_from, totals, verdict, wrap_and_wait,
}
import ./samples { row_of_three, row_orders, rows }
import ./storing { Save, open_bench, open_order, set_out, store_bench }

with test_tabs

test "the bench is empty at first, and no key does anything there" {
  tab = open_tab("/")
  go_to_bench(tab)
  for key in ["h", "e", "left", "ctrl+z"] { tab.press(key) }
  expect reading(tab) == "0.0 in needed" and tab.count(css(".piece")) == 0
  expect tab.is_visible("0 of 12 items") and tab.is_disabled("Undo")
}

test "the bench copies a load as it stands, and its moves don't reach that order" {
  set_time_limit(120s)
  tab = open_tab("/")
  tab.press_in(piece("Pickles"), "left")
  tab.click("Hint")
  start_bench_from(tab, "Three Drums")
  expect place_of(tab, "Pickles") == "translate(150 410) rotate(0)"
    and tab.count(css(".chalk")) == 0
  drag(tab, (150, 410), (0, 300))
  tab.reload()
  expect heading(tab) == "The bench" and place_of(tab, "Pickles") == "translate(0 300) rotate(0)"
  choose(tab, "Three Drums")
  expect place_of(tab, "Pickles") == "translate(150 410) rotate(0)"
}

test "the bench can copy one of the player's own orders" {
  tab = open_in_each_version(Save { own: row_orders(1) })
  start_bench_from(tab, "Row 1")
  expect reading(tab) == "120.0 in needed" and tab.is_visible("Film: 3 yd 24 in")
}

test "the bench marks loose items and bare corners as play does" {
  tab = open_in_each_version(Save { open_id: "closing-time" })
  marks = (listed(tab), tab.count(css(".markers .loose")), tab.count(css(".markers .bare")))
  expect marks.1 > 0 and marks.2 > 0
  start_bench_from(tab, "Closing Time")
  expect (listed(tab), tab.count(css(".markers .loose")), tab.count(css(".markers .bare"))) == marks
}

test "Undo covers a turn, a removal and starting afresh" {
  tab = open_bench(row_of_three())
  tab.press_in(piece("C"), "r")
  tab.click("Remove A")
  tab.click("Start afresh")
  tab.click("Empty pallet")
  expect listed(tab) == []
  tab.click("Undo")
  expect listed(tab) == ["B Steady", "C Steady"] and reading(tab) == "60.0 in needed"
  tab.click("Undo")
  expect listed(tab).size == 3 and place_of(tab, "C") == "translate(200 0) rotate(90)"
  tab.click("Undo")
  expect place_of(tab, "C") == "translate(200 0) rotate(0)" and tab.is_disabled("Undo")
}

test "the selection stays with its item while others come and go" {
  tab = open_bench(row_of_three())
  tab.focus(piece("C"))
  for button in ["Remove A", "Undo", "Redo"] {
    tab.click(button)
    expect tab.texts(css("li.selected")) == ["C Steady"]
  }

  tab.click("Remove C")
  expect tab.count(css(".selection")) == 0 and tab.is_disabled("Turn left")
}

test "two tabs share one bench, even if one removes what the other is dragging" {
  dragging = open_bench(row_of_three())
  other = open_tab("/")
  dragging.press_in(piece("A"), "up")
  carry(dragging, (200, 0), (400, 300))
  other.click("Remove C")
  point_at(dragging, (0, 400))
  dragging.pointer_up()
  expect listed(dragging) == ["A Steady", "B Steady"] and dragging.is_disabled("Undo")
  expect place_of(other, "A") == "translate(-200 -20) rotate(0)"
}

test "a move at a bench that has missed another tab's change shows just what it saves" {
  tab = open_bench(row_of_three())
  store_bench(tab, rows(1, 10, 20), is_heard: false)
  tab.press_in(piece("C"), "down")
  for is_reloaded in [false, true] {
    if is_reloaded { tab.reload() }
    expect place_of(tab, "C") == "translate(200 20) rotate(0)"
  }
}

test "the foreman's three drums are published as Trio, and play like one of the twelve" {
  set_time_limit(120s)
  drums = order_book.all[0]
  tab = open_order(0, drums.foreman)
  start_bench_from(tab, "Three Drums")
  expect reading(tab) == "110.8 in needed"
  publish_as(tab, " Trio ")
  expect heading(tab) == "Trio"
    and reading(tab).ends_with("short")
    and tab.is_visible("Film: 3 yd 14 in")
  marks = ["★", "★★", "★★★", "Foreman"].map(
    goal => tab.attribute(css(".goal", text: goal), "data-tip") else ""
  )
  expect marks == ["0.0", "5.6", "8.4", "11.2"].map(inches => "{inches} in to spare")
  for i, pose in drums.foreman {
    tab.click("Hint")
    chalked = tab.attribute(css(".chalk-name", text: Str(drums.items[i].name)), "transform") else ""
    expect chalked.starts_with("translate({pose.at.x} {pose.at.y})")
  }

  set_out(tab, drums.foreman_load())
  wrap_and_wait(tab)
  expect tab.texts(css(".score")) == ["11.2 in left on the roll"]
  expect tab.name_of(css(".shipping-label .stars")) == "3 of 3 stars"
  expect totals(tab) == "0 of 12 shipped · 0 of 36 stars · 0.0 in of film saved"
  choose(tab, "Three Drums")
  expect tab.is_visible("Film: 3 yd 12 in") and reading(tab) == "9.2 in to spare"
  go_to_bench(tab)
  expect reading(tab) == "110.8 in needed" and tab.value("Title") == " Trio "
}

test "a loose item or too short a list stops Publish, which says why" {
  set_time_limit(120s)
  tab = open_bench(order_book.all[4].foreman_load())
  for control in ["Change Polish", "Wobbly", "Save"] { tab.click(control) }
  expect place_of(tab, "Polish") == "translate(52 -41) rotate(0)"
    and listed(tab)[3] == "Polish Loose"
  publish_as(tab, "Pews")
  expect alert(tab) == "It can't be published: 1 item is loose."
  tab.click("Undo")
  expect listed(tab)[3] == "Polish Steady" and tab.is_disabled("Undo")
  expect verdict(tab) == "Nothing is loose, and nothing is bare."
  for name in ["Left pew", "Right pew", "Polish"] { tab.click("Remove {name}") }
  tab.click("Publish")
  expect alert(tab) == "An order needs at least three items."
  tab.reload()
  expect listed(tab) == ["Candles Held", "Incense Held"] and own_titles(tab) == []
}

test "Publish is refused if the roll would always reach" {
  tab = open_bench(rows(3, 22, 24))
  publish_as(tab, "Nine")
  expect alert(tab) == "No way was found to deliver it short of film. Pack it tighter."
  expect tab.is_visible("Film: 8 yd 20 in") and own_titles(tab) == []
}

test "Publish asks for a title, and typing one doesn't work the pallet's keys" {
  tab = open_bench(row_of_three())
  tab.press_in(piece("C"), "right")
  publish_as(tab, each("  ", "x".repeat(25)))
  expect alert(tab) == "An order needs a title of 1 to 24 characters." and tab.is_focused("Title")
  for key in ["e", "r", "left", "shift+left", "ctrl+z"] { tab.press(key) }
  expect place_of(tab, "C") == "translate(220 0) rotate(0)"
}

test "at fifty, a new order is refused, and one that's kept opens with its progress" {
  set_time_limit(120s)
  tab = open_in_each_version(Save { open_id: "bench", own: row_orders(50), bench: row_of_three() })
  publish_as(tab, "Row 51")
  expect alert(tab).starts_with("Your list of orders is full")
  publish_as(tab, "Row 3")
  tab.press_in(piece("C"), "left")
  go_to_bench(tab)
  tab.click("Publish")
  expect tab.is_visible("Your order 3 of 50") and reading(tab) == "30.0 in short"
}

test "the bench survives a player who presses things at random" {
  set_time_limit(120s)
  open_bench(order_book.all[2].foreman_load(), own: row_orders(2)).run_random_steps(40)
}
