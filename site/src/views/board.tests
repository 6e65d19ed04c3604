import test_tabs { css, open_tab, wait }
import ../player { Screen, point, sewn, slide, tally, touch, verdict }

with test_tabs

test "a drag sews a run of diamonds, and letting go doesn't unpick the last" {
  tab = open_tab("/")
  point(tab, 13.5, 7.0)
  tab.pointer_down()
  point(tab, 13.5, 10.0)
  tab.pointer_up()
  expect sewn(tab) == [0, 0, 2]
  point(tab, 17.5, 9.0)
  expect sewn(tab) == [0, 0, 2]
}

test "a drag stops at the diamond that makes a dead end" {
  tab = open_tab("/")
  point(tab, 12.6, 8.0)
  tab.pointer_down()
  point(tab, 13.4, 8.0)
  point(tab, 13.5, 11.0)
  tab.pointer_up()
  expect sewn(tab) == [0, 1, 0] and tally(tab) == "1 dead end · 0 hints"
}

test "a tap sews, but a touch that's interrupted doesn't" {
  tab = open_tab("/")
  touch(tab, 12.5, 7.4)
  tab.cancel_touch()
  expect sewn(tab) == [0, 0, 0] and tab.count(css(".ghost-diamond")) == 0
  touch(tab, 12.5, 7.4)
  tab.finger_up()
  expect sewn(tab) == [1, 0, 0] and tab.count(css(".ghost-diamond")) == 0
}

test "two fingers sew nothing" {
  tab = open_tab("/")
  touch(tab, 17.5, 8.0)
  touch(tab, 17.5, 16.0, finger: 2)
  slide(tab, 17.5, 8.05)
  tab.finger_up(finger: 2)
  tab.finger_up()
  expect sewn(tab) == [0, 0, 0]
}

test "nor do three" {
  tab = open_tab("/")
  for finger in 1..=3 { touch(tab, 17.5, 6.0 + 3.0 * F64(finger), finger: finger) }
  for finger in reverse 1..=3 { tab.finger_up(finger: finger) }
  expect sewn(tab) == [0, 0, 0]
}

test "in whatever order three fingers come and go, just those that were alone sew" {
  places = [(12.5, 7.4), (17.5, 9.0), (17.5, 15.0)]
  tab = open_tab("/")
  var down = List<Int>(), landed = 0, is_alone = false, taps = 0
  for _ in 0..2 * places.size {
    choice = each(0..down.size + Int(landed < places.size))
    if choice < down.size {
      tab.finger_up(finger: down.remove(choice))
      if is_alone { taps += 1 }
    } else {
      (row, column) = places[landed]
      (landed, is_alone) = (landed + 1, down.is_empty())
      down.push(landed)
      touch(tab, row, column, finger: landed)
    }
  }

  expect sewn(tab).sum() == taps
}

test "a tap still sews after a pinch, or after a finger was lifted off the edge" {
  tab = open_tab("/")
  touch(tab, 12.5, 15.0)
  if each(true, false) {
    touch(tab, 12.5, 10.0, finger: 2)
    slide(tab, 12.5, 14.0, finger: 2)
    tab.finger_up(finger: 2)
  } else {
    slide(tab, 10.97, 15.0)
  }

  tab.finger_up()
  touch(tab, 12.5, 7.4)
  tab.finger_up()
  expect sewn(tab) == [1, 0, 0]
}

test "a finger that lands just after a dialog closes still stops another" {
  set_time_limit(120s)
  tab = Screen { width: 1024, height: 768 }.open("/")
  for button in ["How to play", "Back to the coat"] { tab.tap(button) }
  wait(250ms)
  touch(tab, 15.65, 5.0)
  wait(1500ms)
  for _ in 0..3 {
    touch(tab, 12.93, 8.0, finger: 2)
    tab.finger_up(finger: 2)
    expect sewn(tab) == [0, 0, 0]
  }

  tab.finger_up()
  expect sewn(tab) == [0, 0, 0] and tally(tab) == "0 dead ends · 0 hints"
  touch(tab, 13.95, 7.0)
  tab.finger_up()
  expect verdict(tab)[0] == "Can be finished, with 21 diamonds to go"
}

test "and it ends a press that's already begun" {
  set_time_limit(120s)
  tab = open_tab("/")
  point(tab, 12.5, 7.4)
  tab.pointer_down()
  tab.press_in("How to play", "enter")
  tab.press("escape")
  touch(tab, 15.65, 5.0)
  tab.pointer_up()
  expect sewn(tab) == [0, 0, 0]
}

// The menu takes the release, so the page never hears of it. On a Mac, Ctrl and a click do this.
test "a press that opens the browser's menu doesn't leave the mouse sewing" {
  tab = open_tab("/")
  point(tab, 13.5, 7.0)
  tab.pointer_down()
  tab.fire_event(css("#board"), "contextmenu")
  point(tab, 13.5, 10.0)
  expect sewn(tab) == [0, 0, 0]
}

test "the keyboard moves, turns, sews and unpicks" {
  tab = open_tab("/")
  tab.focus(css("#board"))
  for key in ["right", "enter", "right", "down"] { tab.press(key) }
  expect tab.texts(css(".stage .sr-only")) == ["Row 13, column 8: left diamond fits"]
  for key in ["r", "space"] { tab.press(key) }
  expect sewn(tab) == [1, 0, 1]
  expect tab.attribute(css(".cursor"), "points") == "160.0,485.0 140.0,450.3 180.0,450.3"
  for key in ["up", "up", "enter"] { tab.press(key) }
  expect sewn(tab) == [0, 0, 1]
}
