import test_tabs { css, open_tab }
import ../player { click, point, sewn, tally, touch, verdict }

with test_tabs

test "pointing shows a diamond, a click sews it there, and another unpicks it" {
  tab = open_tab("/")
  expect verdict(tab)[0] == "Can be finished, with 22 diamonds to go"
  point(tab, 12.5, 7.4)
  place = "translate(150.0,433.0) rotate(-60)"
  expect tab.attribute(css(".ghost-diamond"), "transform") == place and sewn(tab) == [0, 0, 0]

  click(tab, 12.5, 7.4)
  expect sewn(tab) == [1, 0, 0]
    and tab.attribute(css("#board g:has(> .silk)"), "transform") == place
  expect verdict(tab)[0] == "Can be finished, with 21 diamonds to go"

  click(tab, 12.7, 8.0)
  expect sewn(tab) == [0, 0, 0]
}

test "a click on a patch, on a button or off the cloth does nothing" {
  tab = open_tab("/")
  for (row, column) in [(14.5, 8.4), (16.1, 12.0), (12.5, 14.0)] { click(tab, row, column) }
  expect sewn(tab) == [0, 0, 0] and tab.count(css("#board .patch")) == 1
}

test "a drag sews a run of diamonds, and letting go doesn't unpick the last" {
  tab = open_tab("/")
  point(tab, 13.5, 7.0)
  tab.pointer_down()
  point(tab, 13.5, 10.0)
  tab.pointer_up()
  expect sewn(tab) == [0, 0, 2]
  point(tab, 17.5, 9.0)
  expect sewn(tab) == [0, 0, 2]
}

test "a drag stops at the diamond that makes a dead end" {
  tab = open_tab("/")
  point(tab, 12.6, 8.0)
  tab.pointer_down()
  point(tab, 13.4, 8.0)
  point(tab, 13.5, 11.0)
  tab.pointer_up()
  expect sewn(tab) == [0, 1, 0] and tally(tab) == "1 dead end · 0 hints"
}

test "a tap sews, but a touch that's interrupted doesn't" {
  tab = open_tab("/")
  touch(tab, 12.5, 7.4)
  tab.cancel_touch()
  expect sewn(tab) == [0, 0, 0] and tab.count(css(".ghost-diamond")) == 0
  touch(tab, 12.5, 7.4)
  tab.finger_up()
  expect sewn(tab) == [1, 0, 0] and tab.count(css(".ghost-diamond")) == 0
}

test "the keyboard moves, turns, sews and unpicks" {
  tab = open_tab("/")
  tab.focus(css("#board"))
  for key in ["right", "enter", "right", "down"] { tab.press(key) }
  expect tab.texts(css(".stage .sr-only")) == ["Row 13, column 8: left diamond fits"]
  for key in ["r", "space"] { tab.press(key) }
  expect sewn(tab) == [1, 0, 1]
  expect tab.attribute(css(".cursor"), "points") == "160.0,485.0 140.0,450.3 180.0,450.3"
  for key in ["up", "up", "enter"] { tab.press(key) }
  expect sewn(tab) == [0, 0, 1]
}
