import test_tabs { css, open_tab }
import ../player { finish_by_hints, heading, open_with_finished, sewn, tally, verdict }

with test_tabs

test "each panel keeps its own work, through a change of panel and a reload" {
  tab = open_tab("/")
  for button in ["Hint", "Waist", "Hint", "Hint"] { tab.click(button) }
  tab.reload()
  expect heading(tab) == "Waist" and tally(tab) == "0 dead ends · 2 hints"
  expect verdict(tab)[0] == "Can be finished, with 52 diamonds to go"
  expect tab.count(css("[aria-label=Waist] .silk")) == 2 and tab.count(css(".piece .silk")) == 3
  tab.click("Left cuff")
  expect sewn(tab) == [1, 0, 0]
}

test "a panel that took hints is counted as sewn, but earns no star" {
  tab = open_with_finished([:right_cuff])
  expect tab.texts(css(".score")) == ["1 of 10 panels sewn · 1 star"]
  finish_by_hints(tab)
  expect tab.texts(css(".score")) == ["2 of 10 panels sewn · 1 star"]
    and tab.count(css(".star")) == 1
  expect tab.is_visible("Left cuff, sewn") and tab.is_visible("Right cuff, starred")
  tab.click("Next panel")
  expect heading(tab) == "Collar"
}
