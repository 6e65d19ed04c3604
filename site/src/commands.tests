// The keys that work anywhere on the page, pressed and held.
import test_tabs { BrowserTab, css, open_tab }
import ./player { click, sewn, tally, verdict }

with test_tabs

test "the shortcuts take a hint, undo, redo and shade a dead end" {
  tab = open_tab("/")
  for key in ["h", "h", "ctrl+z", "ctrl+z", "ctrl+shift+z", "t"] { tab.press(key) }
  expect sewn(tab) == [1, 0, 0]
  tab.press("ctrl+z")
  click(tab, 12.9, 8.0)
  expect tab.count(css(".trouble")) == 0
  tab.press("t")
  expect tab.count(css(".trouble")) == 1
}

fn hold(tab: BrowserTab, key: Str, repeats: Int) {
  tab.key_down(key)
  for _ in 0..repeats { tab.key_repeat(key) }
  tab.key_up(key)
}

test "one press of H takes one hint, however long it's held" {
  tab = open_tab("/")
  hold(tab, "h", 30)
  expect verdict(tab)[0] == "Can be finished, with 21 diamonds to go"
  expect tally(tab) == "0 dead ends · 1 hint"
  tab.press("h")
  expect verdict(tab)[0] == "Can be finished, with 20 diamonds to go"
  expect tally(tab) == "0 dead ends · 2 hints"
}

test "no key that's held goes on making new moves, wherever the focus is" {
  set_time_limit(120s)
  focused = each(css("#board"), "Hint")
  (held, pressed) = (open_tab("/", browser: "held"), open_tab("/", browser: "pressed"))
  for tab in [held, pressed] {
    tab.press_in(css("#board"), "right")
    tab.focus(focused)
  }

  for key in ["enter", "p", "space", "h", "p", "h"] {
    hold(held, key, 3)
    pressed.press(key)
    expect held.screen() == pressed.screen()
  }
}

test "Undo and Redo go on for as long as their keys are held" {
  tab = open_tab("/")
  for _ in 0..4 { tab.press("h") }
  tab.key_down("ctrl")
  hold(tab, "z", 2)
  expect sewn(tab).sum() == 1
  tab.key_down("shift")
  hold(tab, "z", 1)
  expect sewn(tab).sum() == 3
}
