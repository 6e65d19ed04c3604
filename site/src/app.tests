import test_tabs { css, open_tab, wait }
import ./player { click, heading, sewn, tally, verdict }

with test_tabs

test "the page opens on the bare left cuff" {
  tab = open_tab("/")
  expect heading(tab) == "Left cuff"
  expect tab.count(css("#board .linen")) == 44 and tab.count(css("#board .linen.up")) == 22
  expect tab.count(css("#board .patch")) == 1 and tab.count(css("#board .pearl-button")) == 1
  expect tab.attribute(css("#board .patch"), "transform") == "translate(170.0,502.3) rotate(60)"
  expect tab.attribute(css("#board .pearl-button"), "transform") == "translate(240.0,554.3)"
}

test "the first game in README.md goes as it says" {
  set_time_limit(120s)
  tab = open_tab("/")
  tab.set_frame_rate(4)
  expect verdict(tab)[0] == "Can be finished, with 22 diamonds to go"
  click(tab, 12.9, 8.0)
  expect sewn(tab) == [0, 1, 0] and verdict(tab)[0] == "Dead end"
  tab.click("Show the trouble spot")
  expect verdict(tab)[1] == "One purple triangle has no free neighbor to pair with."
  tab.click("Hint")
  expect verdict(tab)[1] == "The hint unpicked 1 diamond that stood in the way."
  click(tab, 12.5, 7.4)
  expect sewn(tab) == [1, 0, 0] and verdict(tab)[0] == "Can be finished, with 21 diamonds to go"
  for _ in 0..21 { tab.press("h") }
  wait(4s)
  expect verdict(tab)[0] == "Finished!" and tally(tab) == "1 dead end · 22 hints"
  expect tab.count(css("#relief")) == 1
}

test "pressing things at random breaks nothing" {
  set_time_limit(120s)
  open_tab("/").run_random_steps(60)
}
