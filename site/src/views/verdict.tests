// What the page says of a dead end, and how it counts one.
import test_tabs { css, open_tab, wait }
import ../player { click, press_diamonds, sewn, start_over_and_agree, tally, verdict }
import ../rules/samples { solution }

with test_tabs

test "a dead end is announced at once, and goes when it's unpicked" {
  tab = open_tab("/")
  click(tab, 12.9, 8.0)
  expect sewn(tab) == [0, 1, 0]
  expect verdict(tab) == ["Dead end", "One downward triangle has no free neighbor to pair with."]
  click(tab, 12.9, 8.0)
  expect verdict(tab)[0] == "Can be finished, with 22 diamonds to go"
}

test "a dead end is counted once through Undo, Redo and a reload, and costs the star" {
  set_time_limit(120s)
  tab = open_tab("/")
  click(tab, 12.9, 8.0)
  for button in ["Undo", "Redo"] { tab.click(button) }
  tab.reload()
  expect verdict(tab)[0] == "Dead end" and tally(tab) == "1 dead end · 0 hints"
  click(tab, 12.9, 8.0)
  press_diamonds(tab, solution(:left_cuff))
  expect verdict(tab)[0] == "Finished!" and tab.count(css(".star")) == 0
  expect tab.texts(css(".score")) == ["1 of 10 panels sewn · 0 stars"]

  start_over_and_agree(tab)
  wait(1s)
  press_diamonds(tab, solution(:left_cuff))
  expect verdict(tab)[0] == "Finished, with a star!" and tab.count(css(".star")) == 1
  expect tab.texts(css(".score")) == ["1 of 10 panels sewn · 1 star"]
}
