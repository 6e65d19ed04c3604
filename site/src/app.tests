import test_tabs { css, open_tab }
import ./player { heading }

with test_tabs

test "the page opens on the bare left cuff" {
  tab = open_tab("/")
  expect heading(tab) == "Left cuff"
  expect tab.count(css("#board .linen")) == 44 and tab.count(css("#board .linen.up")) == 22
  expect tab.count(css("#board .patch")) == 1 and tab.count(css("#board .pearl-button")) == 1
  expect tab.attribute(css("#board .patch"), "transform") == "translate(170.0,502.3) rotate(60)"
  expect tab.attribute(css("#board .pearl-button"), "transform") == "translate(240.0,554.3)"
}

test "pressing things at random breaks nothing" {
  set_time_limit(120s)
  open_tab("/").run_random_steps(60)
}
