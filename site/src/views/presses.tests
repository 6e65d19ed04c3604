// When a press doesn't count. picking.tests has the double press that picks a panel.
import test_tabs { BrowserTab, css, open_tab, wait }
import ../player {
  Screen, click, heading, is_pinning, pin, point, press_diamonds, sewn, slide, tally, touch,
  verdict,
}
import ../rules/samples { diamond }

with test_tabs

test "a double click on Cancel doesn't sew the cloth behind the question" {
  tab = open_tab("/")
  for button in ["Left tail", "Hint", "Start over"] { tab.click(button) }
  expect tab.bounding_box("Cancel").overlaps(tab.bounding_box(css("#board")))
  tab.double_click("Cancel")
  expect sewn(tab).sum() == 1 and tally(tab) == "0 dead ends · 1 hint"
}

test "however a dialog closes, the cloth ignores a press at once, but not one a moment later" {
  (opener, closer) = each(
    ("Start over", some("Cancel")),
    ("Start over", some("Unpick it all")),
    ("How to play", some("Back to the coat")),
    ("How to play", none),
  )
  tab = open_tab("/")
  for button in ["Hint", "Undo", opener] { tab.click(button) }
  if closer is some(button) { tab.click(button) } else { tab.press("escape") }

  click(tab, 17.5, 11.4)
  touch(tab, 12.5, 7.4)
  tab.finger_up()
  expect sewn(tab) == [0, 0, 0]
  wait(500ms)
  click(tab, 12.5, 7.4)
  expect sewn(tab) == [1, 0, 0]
}

// test/refused-clipboard.mjs does the same after the dialog that shows a link.
fn expect_only_a_later_press_to_sew(tab: BrowserTab, row: F64, column: F64) {
  before = sewn(tab).sum()
  click(tab, row, column)
  expect sewn(tab).sum() == before
  wait(1s)
  click(tab, row, column)
  expect sewn(tab).sum() == before + 1
}

test "after the question about pins, the cloth ignores a press at once, but not a second later" {
  set_time_limit(120s)
  tab = open_tab("/")
  dead_end = [diamond(13, 7, :upright), diamond(13, 9, :right)]
  press_diamonds(tab, dead_end)
  pin(tab, dead_end)
  for button in ["Hint", "Keep my pins"] { tab.click(button) }
  expect_only_a_later_press_to_sew(tab, 16.5, 16.6)
  expect sewn(tab).sum() == 3
}

test "after the box of remnants, the cloth ignores a press at once, but not a second later" {
  tab = open_tab("/")
  for button in ["Remnants", "Close"] { tab.click(button) }
  expect_only_a_later_press_to_sew(tab, 12.5, 7.4)
}

test "two fingers sew nothing" {
  tab = open_tab("/")
  touch(tab, 17.5, 8.0)
  touch(tab, 17.5, 16.0, finger: 2)
  slide(tab, 17.5, 8.05)
  tab.finger_up(finger: 2)
  tab.finger_up()
  expect sewn(tab) == [0, 0, 0]
}

test "three fingers sew nothing" {
  tab = open_tab("/")
  for finger in 1..=3 { touch(tab, 17.5, 6.0 + 3.0 * F64(finger), finger: finger) }
  for finger in reverse 1..=3 { tab.finger_up(finger: finger) }
  expect sewn(tab) == [0, 0, 0]
}

test "in whatever order three fingers come and go, just those that were alone sew" {
  places = [(12.5, 7.4), (17.5, 9.0), (17.5, 15.0)]
  tab = open_tab("/")
  var down = List<Int>(), landed = 0, is_alone = false, taps = 0
  for _ in 0..2 * places.size {
    choice = each(0..down.size + Int(landed < places.size))
    if choice < down.size {
      tab.finger_up(finger: down.remove(choice))
      if is_alone { taps += 1 }
    } else {
      (row, column) = places[landed]
      (landed, is_alone) = (landed + 1, down.is_empty())
      down.push(landed)
      touch(tab, row, column, finger: landed)
    }
  }

  expect sewn(tab).sum() == taps
}

test "a tap still sews after a pinch, or after a finger was lifted off the edge" {
  tab = open_tab("/")
  touch(tab, 12.5, 15.0)
  if each(true, false) {
    touch(tab, 12.5, 10.0, finger: 2)
    slide(tab, 12.5, 14.0, finger: 2)
    tab.finger_up(finger: 2)
  } else {
    slide(tab, 10.97, 15.0)
  }

  tab.finger_up()
  touch(tab, 12.5, 7.4)
  tab.finger_up()
  expect sewn(tab) == [1, 0, 0]
}

test "a finger that lands just after a dialog closes still stops another" {
  set_time_limit(120s)
  tab = Screen { width: 1024, height: 768 }.open("/")
  for button in ["How to play", "Back to the coat"] { tab.tap(button) }
  wait(250ms)
  touch(tab, 15.65, 5.0)
  wait(1500ms)
  for _ in 0..3 {
    touch(tab, 12.93, 8.0, finger: 2)
    tab.finger_up(finger: 2)
    expect sewn(tab) == [0, 0, 0]
  }

  tab.finger_up()
  expect sewn(tab) == [0, 0, 0] and tally(tab) == "0 dead ends · 0 hints"
  touch(tab, 13.95, 7.0)
  tab.finger_up()
  expect verdict(tab)[0] == "Can be finished, with 21 diamonds to go"
}

test "a finger that lands just after a dialog closes ends a mouse's press that has already begun" {
  set_time_limit(120s)
  tab = open_tab("/")
  point(tab, 12.5, 7.4)
  tab.pointer_down()
  tab.press_in("How to play", "enter")
  tab.press("escape")
  touch(tab, 15.65, 5.0)
  tab.pointer_up()
  expect sewn(tab) == [0, 0, 0]
}

test "a resting finger stops a click on Hint, but not the keys, Pins or picking a panel" {
  set_time_limit(120s)
  tab = Screen { width: 1024, height: 768 }.open("/")
  touch(tab, 15.65, 5.0)
  tab.click("Hint")
  expect sewn(tab) == [0, 0, 0] and tally(tab) == "0 dead ends · 0 hints"
  tab.press("h")
  expect verdict(tab)[0] == "Can be finished, with 21 diamonds to go"
  tab.press_in("Undo", "enter")
  expect verdict(tab)[0] == "Can be finished, with 22 diamonds to go"
  expect tally(tab) == "0 dead ends · 1 hint"
  tab.click("Pins")
  expect is_pinning(tab)
  tab.click(css(".tag", text: "3"))
  expect heading(tab) == "Collar"
}

// The menu takes the release, so the page never hears of it. On a Mac, Ctrl and a click do this.
test "a press that opens the browser's menu doesn't leave the mouse sewing" {
  tab = open_tab("/")
  point(tab, 13.5, 7.0)
  tab.pointer_down()
  tab.fire_event(css("#board"), "contextmenu")
  point(tab, 13.5, 10.0)
  expect sewn(tab) == [0, 0, 0]
}
