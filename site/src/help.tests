import test_tabs { css, open_tab }
import ./playing { piece, place_of }

with test_tabs

test "the help gives the rules and the keys, which don't reach the pallet behind it" {
  tab = open_tab("/")
  tab.focus(piece("Pickles"))
  tab.click("How to play")
  expect tab.count(css("dialog .rules p")) == 3 and tab.is_visible("Quarter turn")
  tab.press("left")
  tab.press("escape")
  expect tab.count(css("dialog")) == 0
  expect place_of(tab, "Pickles") == "translate(170 410) rotate(0)"
}

test "the help explains writing, sharing and renaming an order" {
  tab = open_tab("/")
  tab.click("How to play")
  for words in ["Write an order", "Publish", "Copy link", "Rename"] {
    expect tab.has_text(css("dialog"), words)
  }
}
