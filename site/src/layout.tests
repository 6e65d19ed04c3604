// The bench fits any window, and no move shifts it. test/steady-bench.mjs tries every width.
import test_tabs { css, open_tab, wait }
import ./player { Screen, click, middle_of, open_with_box, point, tally, verdict }
import ./rules/samples { box_with, medium }
import ./shapes/plane { Point }

with test_tabs

test "at any size, the tools, the cloth and the verdict are all in sight, and the help is whole" {
  set_time_limit(120s)
  tab = open_tab("/")
  click(tab, 12.9, 8.0)
  (long, short) = each((568, 320), (660, 360), (932, 430), (640, 520), (1024, 768), (1366, 620))
  for (width, height) in [(long, short), (short, long)] {
    tab.resize(width, height)
    boxes = tab.bounding_boxes(css(".tools, #board, .verdict"))
    expect boxes.size == 3 and not tab.overflows_horizontally(css("html, .bench"))
    for box in boxes {
      expect 0.0 <= box.y <= F64(height) - box.height
      expect boxes.count(other => other.overlaps(box)) == 1
    }

    tab.click("How to play")
    expect tab.has_text(css(".help"), "R turns the diamond")
    tab.press("escape")
  }
}

test "at any size, the longest title and the words on a wrong address leave all in sight" {
  set_time_limit(120s)
  tab = open_with_box(each("/?remnant=medium-998", "/?remnant=silk-3"), box_with([medium(998)]))
  for (long, short) in [(568, 320), (660, 360), (932, 430), (640, 520), (900, 700), (1024, 768)] {
    for (width, height) in [(long, short), (short, long)] {
      tab.resize(width, height)
      boxes = tab.bounding_boxes(css(".no-such, main h2, .tools, .stage, .verdict"))
      expect not tab.overflows_horizontally(css("html, .bench, .tools, .verdict"))
      if tab.is_visible("Lay it flat") {
        expect tab.bounding_box("Lay it flat").y == tab.bounding_box(css(".verdict .primary")).y
      }

      for part in boxes {
        expect 0.0 <= part.y <= F64(height) - part.height
        expect boxes.count(other => other.overlaps(part)) == 1
      }
    }
  }
}

test "a dead end is announced in sight on a phone that's held sideways" {
  tab = open_tab("/")
  tab.resize(740, 360)
  click(tab, 12.9, 8.0)
  strip = tab.bounding_box(css(".verdict"))
  expect verdict(tab)[0] == "Dead end" and strip.y + strip.height <= 360.0
}

test "a second click lands where the first did, though the tally has changed" {
  set_time_limit(120s)
  screen = Screen { width: 916, height: 800, has_touch: false }
  tab = screen.open("/")
  tab.click("Collar")
  wait(1s)
  click(tab, 3.5, 39.4)
  expect verdict(tab)[0] == "Dead end"
  tab.pointer_down()
  tab.pointer_up()
  expect verdict(tab)[0] == "Can be finished, with 48 diamonds to go"
  expect tally(tab) == "1 dead end · 0 hints"
  screen.press_twice(tab, middle_of(tab, "Hint"))
  expect verdict(tab)[0] == "Can be finished, with 46 diamonds to go"
  expect tally(tab) == "1 dead end · 2 hints"
}

test "no move scrolls the page, wherever it has been scrolled to" {
  set_time_limit(120s)
  (screen, down) = (Screen { width: 390, height: 664, has_touch: false }, each(80.0, 250.0))
  tab = screen.open("/")
  point(tab, 17.5, 13.4)
  trap = middle_of(tab, css(".ghost-diamond"))
  tab.scroll_by(css("main h2"), 0.0, down)
  before = tab.bounding_boxes(css(".tools, .stage"))
  screen.press(tab, Point { ..trap, y: trap.y - down })
  for key in ["t", "p", "ctrl+z", "h", "h", "ctrl+z"] {
    expect tab.bounding_boxes(css(".tools, .stage")) == before
    tab.press(key)
  }

  expect tally(tab) == "1 dead end · 2 hints"
  expect tab.bounding_boxes(css(".tools, .stage")) == before
}
