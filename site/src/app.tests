import test_tabs { css, open_tab }

with test_tabs

test "the page opens on the bare left cuff" {
  tab = open_tab("/")
  expect tab.texts(css("main h2")) == ["Left cuff"]
  expect tab.count(css("#board .linen")) == 44 and tab.count(css("#board .linen.up")) == 22
  expect tab.count(css("#board .patch")) == 1 and tab.count(css("#board .pearl-button")) == 1
}
