import test_tabs { css, open_tab, role, wait }

with test_tabs

test "the keyboard can find out what three stars take" {
  tab = open_tab("/")
  tab.focus(css(".goal", text: "★★★"))
  wait(1s)
  expect tab.texts(role(:tooltip)) == ["6.9 in to spare"]
}
