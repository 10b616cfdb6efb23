import test_tabs { css, open_tab }

with test_tabs

test "each hint chalks one more item, and the next order starts clean" {
  tab = open_tab("/")
  tab.click("Hint")
  expect tab.texts(css(".chalk")) == ["Olive oil"]
  tab.click("Hint")
  tab.click("Hint")
  tab.press("h")
  expect tab.texts(css(".chalk")) == ["Olive oil", "Molasses", "Pickles"]
  expect tab.is_disabled("Hint")
  tab.click("Orders")
  tab.click(css(".bays button", showing: "Closing Time"))
  expect tab.count(css(".chalk")) == 0

  // The foreman has the desk at (-230, -160), turned three quarters of the way round.
  tab.press("h")
  outline = "-450,120 -450,-60 -190,-60 -190,-440 -10,-440 -10,120"
  expect tab.attribute(css(".chalk polygon"), "points") == outline
}
