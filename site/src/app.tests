import test_tabs { BrowserTab, css, open_tab, wait }
import ./player {
  Screen, click, finish_by_hints, heading, middle_of, point, press_diamonds, save_cuff_unheard,
  sewn, start_over_and_agree, tally, touch, verdict,
}
import ./rules/samples { saved_work, solution }
import ./shapes/plane { Point }

with test_tabs

test "the page opens on the bare left cuff" {
  tab = open_tab("/")
  expect heading(tab) == "Left cuff"
  expect tab.count(css("#board .linen")) == 44 and tab.count(css("#board .linen.up")) == 22
  expect tab.count(css("#board .patch")) == 1 and tab.count(css("#board .pearl-button")) == 1
  expect tab.attribute(css("#board .patch"), "transform") == "translate(170.0,502.3) rotate(60)"
  expect tab.attribute(css("#board .pearl-button"), "transform") == "translate(240.0,554.3)"
}

test "pointing shows a diamond, a click sews it there, and another unpicks it" {
  tab = open_tab("/")
  expect verdict(tab)[0] == "Can be finished, with 22 diamonds to go"
  point(tab, 12.5, 7.4)
  place = "translate(150.0,433.0) rotate(-60)"
  expect tab.attribute(css(".ghost-diamond"), "transform") == place and sewn(tab) == [0, 0, 0]

  click(tab, 12.5, 7.4)
  expect sewn(tab) == [1, 0, 0]
    and tab.attribute(css("#board g:has(> .silk)"), "transform") == place
  expect verdict(tab)[0] == "Can be finished, with 21 diamonds to go"

  click(tab, 12.7, 8.0)
  expect sewn(tab) == [0, 0, 0]
}

test "a click on a patch, on a button or off the cloth does nothing" {
  tab = open_tab("/")
  for (row, column) in [(14.5, 8.4), (16.1, 12.0), (12.5, 14.0)] { click(tab, row, column) }
  expect sewn(tab) == [0, 0, 0] and tab.count(css("#board .patch")) == 1
}

test "a dead end is announced at once, and goes when it's unpicked" {
  tab = open_tab("/")
  click(tab, 12.9, 8.0)
  expect sewn(tab) == [0, 1, 0]
  expect verdict(tab) == ["Dead end", "One downward triangle has no free neighbor to pair with."]
  click(tab, 12.9, 8.0)
  expect verdict(tab)[0] == "Can be finished, with 22 diamonds to go"
}

test "the trouble spot is shaded on request, with exactly the triangles that are short" {
  tab = open_tab("/")
  click(tab, 17.5, 11.4)
  click(tab, 17.5, 13.4)
  expect verdict(tab) == ["Dead end", "2 downward triangles must share only 1 free neighbor."]
  expect tab.count(css(".trouble")) == 0
  tab.click("Show the trouble spot")
  expect verdict(tab)[1] == "2 purple triangles must share only 1 free neighbor, shown in white."
  expect tab.texts(css(".pocket text")) == ["1", "2"] and tab.texts(css(".neighbors text")) == ["1"]

  // These are the three triangles of the bottom row.
  expect tab.attribute(css(".pocket polygon:first-of-type"), "points")
    == "220.0,658.2 200.0,623.5 240.0,623.5"
  expect tab.attribute(css(".neighbors polygon"), "points") == "240.0,623.5 260.0,658.2 220.0,658.2"
  expect tab.attribute(css(".pocket polygon:last-of-type"), "points")
    == "260.0,658.2 240.0,623.5 280.0,623.5"

  tab.click("Hide the trouble spot")
  expect tab.count(css(".trouble")) == 0
}

test "the next dead end isn't shaded until that's asked for too" {
  tab = open_tab("/")
  click(tab, 12.9, 8.0)
  tab.click("Show the trouble spot")
  expect tab.count(css(".pocket polygon")) == 1 and tab.count(css(".neighbors polygon")) == 0
  click(tab, 12.9, 8.0)
  expect tab.count(css(".trouble")) == 0
  click(tab, 12.9, 8.0)
  expect verdict(tab)[0] == "Dead end" and tab.count(css(".trouble")) == 0
}

test "a hint sews one diamond and says why, and hints alone finish the panel" {
  tab = open_tab("/")
  tab.click("Hint")
  expect verdict(tab) == [
    "Can be finished, with 21 diamonds to go",
    "The hint sewed a triangle that had only one free neighbor left.",
  ]
  expect tab.attribute(css(".hinted"), "transform") == "translate(150.0,433.0) rotate(-60)"
  finish_by_hints(tab)
  expect verdict(tab)[0] == "Finished!" and tally(tab) == "0 dead ends · 22 hints"
}

test "at a dead end, a hint unpicks the mistake and not the good diamond after it" {
  tab = open_tab("/")
  click(tab, 12.9, 8.0)
  click(tab, 16.5, 16.6)
  expect sewn(tab) == [0, 1, 1] and tally(tab) == "1 dead end · 0 hints"
  tab.click("Hint")
  expect sewn(tab) == [0, 0, 1]
  expect verdict(tab) == [
    "Can be finished, with 21 diamonds to go",
    "The hint unpicked 1 diamond that stood in the way.",
  ]
  expect tab.attribute(css(".unpicked"), "transform") == "translate(160.0,450.3) rotate(0)"

  tab.click("Undo")
  expect verdict(tab)[0] == "Dead end" and tab.count(css(".unpicked")) == 0
  expect tally(tab) == "1 dead end · 1 hint"
}

test "a dead end is counted once through Undo, Redo and a reload, and costs the star" {
  set_time_limit(120s)
  tab = open_tab("/")
  click(tab, 12.9, 8.0)
  for button in ["Undo", "Redo"] { tab.click(button) }
  tab.reload()
  expect verdict(tab)[0] == "Dead end" and tally(tab) == "1 dead end · 0 hints"
  click(tab, 12.9, 8.0)
  press_diamonds(tab, solution(:left_cuff))
  expect verdict(tab)[0] == "Finished!" and tab.count(css(".star")) == 0
  expect tab.texts(css(".score")) == ["1 of 10 panels sewn · 0 stars"]

  start_over_and_agree(tab)
  wait(1s)
  press_diamonds(tab, solution(:left_cuff))
  expect verdict(tab)[0] == "Finished, with a star!" and tab.count(css(".star")) == 1
  expect tab.texts(css(".score")) == ["1 of 10 panels sewn · 1 star"]
}

test "a hint's marks go with a change of panel, a fresh start or another tab's move" {
  tab = open_tab("/")
  tab.click("Hint")
  expect tab.count(css(".hinted")) == 1
  match each(0..3) {
    0 => tab.click("Collar")
    1 => start_over_and_agree(tab)
    else => open_tab("/").click("Hint")
  }

  expect tab.count(css(".hinted")) == 0
}

test "undo and redo step through the moves, and a new move ends the redoing" {
  tab = open_tab("/")
  expect tab.is_disabled("Undo") and tab.is_disabled("Redo")
  for button in ["Hint", "Hint", "Undo", "Undo"] { tab.click(button) }
  expect sewn(tab) == [0, 0, 0] and tab.is_disabled("Undo")
  tab.click("Redo")
  expect sewn(tab) == [1, 0, 0]
  tab.click("Hint")
  expect tab.is_disabled("Redo")
}

test "starting over asks first, and then clears the diamonds and the tally" {
  tab = open_tab("/")
  expect tab.is_disabled("Start over")
  for button in ["Hint", "Start over", "Cancel"] { tab.click(button) }
  expect sewn(tab) == [1, 0, 0]
  start_over_and_agree(tab)
  expect sewn(tab) == [0, 0, 0]
    and tally(tab) == "0 dead ends · 0 hints"
    and tab.is_disabled("Undo")
}

test "starting over asks even if the panel looks bare, since Redo or another tab may have work" {
  tab = open_tab("/")
  for button in ["Hint", "Undo", "Start over"] { tab.click(button) }
  expect tab.is_visible("Unpick it all")
  for button in ["Cancel", "Redo"] { tab.click(button) }
  expect sewn(tab) == [1, 0, 0]

  tab.click("Undo")
  save_cuff_unheard(tab, saved_work(solution(:left_cuff)))
  for button in ["Start over", "Cancel"] { tab.click(button) }
  tab.reload()
  expect verdict(tab)[0] == "Finished, with a star!"
}

test "the shortcuts take a hint, undo, redo and shade a dead end" {
  tab = open_tab("/")
  for key in ["h", "h", "ctrl+z", "ctrl+z", "ctrl+shift+z", "t"] { tab.press(key) }
  expect sewn(tab) == [1, 0, 0]
  tab.press("ctrl+z")
  click(tab, 12.9, 8.0)
  expect tab.count(css(".trouble")) == 0
  tab.press("t")
  expect tab.count(css(".trouble")) == 1
}

test "the help shows a real dead end and a finished hexagon, and takes the keys while it's open" {
  tab = open_tab("/")
  tab.click("How to play")
  expect tab.count(css(".help .pocket text")) == 3 and tab.count(css(".help .neighbors text")) == 2
  expect tab.count(css(".help figure:last-child .silk")) == 12
  expect tab.has_text(css(".help"), "999 more panels in each of three grades")
  expect tab.has_text(css(".help"), "switch “Pins” on") and tab.has_text(css(".help"), "P pins")
  tab.press("h")
  tab.click("Back to the coat")
  expect tab.count(css(".help")) == 0 and sewn(tab) == [0, 0, 0]
}

test "a double click on Cancel doesn't sew the cloth behind the question" {
  tab = open_tab("/")
  for button in ["Left tail", "Hint", "Start over"] { tab.click(button) }
  expect tab.bounding_box("Cancel").overlaps(tab.bounding_box(css("#board")))
  tab.double_click("Cancel")
  expect sewn(tab).sum() == 1 and tally(tab) == "0 dead ends · 1 hint"
}

test "however a dialog closes, the cloth ignores a press at once, but not one a moment later" {
  (opener, closer) = each(
    ("Start over", some("Cancel")),
    ("Start over", some("Unpick it all")),
    ("How to play", some("Back to the coat")),
    ("How to play", none),
  )
  tab = open_tab("/")
  for button in ["Hint", "Undo", opener] { tab.click(button) }
  if closer is some(button) { tab.click(button) } else { tab.press("escape") }

  click(tab, 17.5, 11.4)
  touch(tab, 12.5, 7.4)
  tab.finger_up()
  expect sewn(tab) == [0, 0, 0]
  wait(500ms)
  click(tab, 12.5, 7.4)
  expect sewn(tab) == [1, 0, 0]
}

test "at any size, the tools, the cloth and the verdict are all in sight, and the help is whole" {
  set_time_limit(120s)
  tab = open_tab("/")
  click(tab, 12.9, 8.0)
  (long, short) = each((568, 320), (660, 360), (932, 430), (640, 520), (1024, 768), (1366, 620))
  for (width, height) in [(long, short), (short, long)] {
    tab.resize(width, height)
    boxes = tab.bounding_boxes(css(".tools, #board, .verdict"))
    expect boxes.size == 3 and not tab.overflows_horizontally(css("html, .bench"))
    for box in boxes {
      expect 0.0 <= box.y <= F64(height) - box.height
      expect boxes.count(other => other.overlaps(box)) == 1
    }

    tab.click("How to play")
    expect tab.has_text(css(".help"), "R turns the diamond")
    tab.press("escape")
  }
}

test "a dead end is announced in sight on a phone that's held sideways" {
  tab = open_tab("/")
  tab.resize(740, 360)
  click(tab, 12.9, 8.0)
  strip = tab.bounding_box(css(".verdict"))
  expect verdict(tab)[0] == "Dead end" and strip.y + strip.height <= 360.0
}

test "the help names the keys on a laptop that's zoomed to twice the size" {
  tab = open_tab("/")
  tab.resize(640, 400)
  tab.click("How to play")
  expect tab.has_text(css(".help"), "R turns the diamond")
}

test "pressing things at random breaks nothing" {
  set_time_limit(120s)
  open_tab("/").run_random_steps(60)
}

test "a second click lands where the first did, though the tally has changed" {
  set_time_limit(120s)
  screen = Screen { width: 916, height: 800, has_touch: false }
  tab = screen.open("/")
  tab.click("Collar")
  wait(1s)
  click(tab, 3.5, 39.4)
  expect verdict(tab)[0] == "Dead end"
  tab.pointer_down()
  tab.pointer_up()
  expect verdict(tab)[0] == "Can be finished, with 48 diamonds to go"
  expect tally(tab) == "1 dead end · 0 hints"
  screen.press_twice(tab, middle_of(tab, "Hint"))
  expect verdict(tab)[0] == "Can be finished, with 46 diamonds to go"
  expect tally(tab) == "1 dead end · 2 hints"
}

test "nor does a move scroll the page, wherever it has been scrolled to" {
  set_time_limit(120s)
  (screen, down) = (Screen { width: 390, height: 664, has_touch: false }, each(80.0, 250.0))
  tab = screen.open("/")
  point(tab, 17.5, 13.4)
  trap = middle_of(tab, css(".ghost-diamond"))
  tab.scroll_by(css("main h2"), 0.0, down)
  before = tab.bounding_boxes(css(".tools, .stage"))
  screen.press(tab, Point { ..trap, y: trap.y - down })
  for key in ["t", "p", "ctrl+z", "h", "h", "ctrl+z"] {
    expect tab.bounding_boxes(css(".tools, .stage")) == before
    tab.press(key)
  }

  expect tally(tab) == "1 dead end · 2 hints"
  expect tab.bounding_boxes(css(".tools, .stage")) == before
}

fn hold(tab: BrowserTab, key: Str, repeats: Int) {
  tab.key_down(key)
  for _ in 0..repeats { tab.key_repeat(key) }
  tab.key_up(key)
}

test "one press of H takes one hint, however long it's held" {
  tab = open_tab("/")
  hold(tab, "h", 30)
  expect verdict(tab)[0] == "Can be finished, with 21 diamonds to go"
  expect tally(tab) == "0 dead ends · 1 hint"
  tab.press("h")
  expect verdict(tab)[0] == "Can be finished, with 20 diamonds to go"
  expect tally(tab) == "0 dead ends · 2 hints"
}

test "no key that's held goes on making new moves, wherever the focus is" {
  set_time_limit(120s)
  focused = each(css("#board"), "Hint")
  (held, pressed) = (open_tab("/", browser: "held"), open_tab("/", browser: "pressed"))
  for tab in [held, pressed] {
    tab.press_in(css("#board"), "right")
    tab.focus(focused)
  }

  for key in ["enter", "p", "space", "h", "p", "h"] {
    hold(held, key, 3)
    pressed.press(key)
    expect held.screen() == pressed.screen()
  }
}

test "but Undo and Redo go on for as long as their keys are held" {
  tab = open_tab("/")
  for _ in 0..4 { tab.press("h") }
  tab.key_down("ctrl")
  hold(tab, "z", 2)
  expect sewn(tab).sum() == 1
  tab.key_down("shift")
  hold(tab, "z", 1)
  expect sewn(tab).sum() == 3
}
