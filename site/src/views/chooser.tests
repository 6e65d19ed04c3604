import test_tabs { BrowserTab, css, open_blank_tab, open_tab, wait }
import ../player {
  ask_for, heading, open_with_box, open_with_finished, press_diamonds, sewn, start_over_and_agree,
}
import ../rules/pieces { Piece }
import ../rules/samples { box_with, easy, hard, saved_work, solution, way_to_finish }
import ../rules/stock { pattern_of }

with test_tabs

fn read_box(tab: BrowserTab, part: Str) -> List<Text> {
  tab.click("Remnants")
  lines = tab.texts(css(".shelf {part}"))
  tab.click("Close")
  lines
}

fn listed(tab: BrowserTab) -> List<Text> { read_box(tab, "li") }

fn sew_one(tab: BrowserTab, chosen: Remnant) {
  wait(500ms)
  press_diamonds(tab, way_to_finish(pattern_of(chosen))[..1])
}

test "a grade and a number open that remnant, which isn't listed until it's touched" {
  tab = open_tab("/")
  ask_for(tab, "Easy", "1")
  expect heading(tab) == "Easy remnant 1" and tab.address() == "/?remnant=easy-1"
  expect listed(tab).is_empty()
  for button in ["Hint", "Undo"] { tab.click(button) }
  expect listed(tab) == ["Easy 1 begun"]
  start_over_and_agree(tab)
  expect listed(tab).is_empty()
}

test "anything but a whole number from 1 to 999 is refused in words" {
  tab = open_tab("/")
  for typed in ["0", "1000", "2.5", "abc", "", "h"] {
    ask_for(tab, "Hard", typed)
    expect tab.texts(css("#refusal")) == ["Type a whole number from 1 to 999."]
    tab.click("Close")
    expect heading(tab) == "Left cuff" and tab.address() == "/" and sewn(tab).sum() == 0
  }
}

test "the box lists touched remnants by grade and number, and opens one at a press" {
  set_time_limit(120s)
  tab = open_tab("/")
  for chosen in [hard(3), easy(10), easy(9)] {
    ask_for(tab, chosen.grade.title, "{chosen.number}")
    sew_one(tab, chosen)
  }

  ask_for(tab, "Medium", "4")
  expect listed(tab) == ["Easy 9 begun", "Easy 10 begun", "Hard 3 begun"]
  tab.reload()
  expect listed(tab) == ["Easy 9 begun", "Easy 10 begun", "Hard 3 begun"]
  for button in ["Remnants", "Easy 10 begun"] { tab.click(button) }
  expect heading(tab) == "Easy remnant 10" and sewn(tab).sum() == 1
}

test "the box counts each grade's finished and starred remnants" {
  var saved = box_with([hard(8), easy(1), hard(2)])
  saved.keep(hard(5), saved_work(way_to_finish(pattern_of(hard(5))), hints: 1))
  saved.keep(hard(6), saved_work(way_to_finish(pattern_of(hard(6)))[1..]))
  tab = open_with_box("/", saved)
  expect read_box(tab, ".counts")
    == ["1 finished · 1 starred", "0 finished · 0 starred", "3 finished · 2 starred"]
  expect listed(tab)
    == ["Easy 1 starred", "Hard 2 starred", "Hard 5 finished", "Hard 6 begun", "Hard 8 starred"]
}

test "Back and Forward move between the collar and a remnant, each with its own work" {
  tab = open_tab("/")
  tab.click("Collar")
  wait(500ms)
  press_diamonds(tab, solution(:collar)[..1])
  ask_for(tab, "Hard", "5")
  expect tab.is_disabled("Undo")
  sew_one(tab, hard(5))

  // Asking for the open one again is no step, and keeps Undo.
  ask_for(tab, "Hard", "5")
  expect tab.is_enabled("Undo")
  tab.back()
  expect heading(tab) == "Collar" and sewn(tab).sum() == 1 and tab.is_disabled("Undo")
  tab.forward()
  expect heading(tab) == "Hard remnant 5" and sewn(tab).sum() == 1
}

test "a surprise is untouched and isn't the open one, or else the box says that none is left" {
  set_time_limit(120s)
  var saved = box_with([])
  for it in Grade.easy.remnants().filter(it => it != easy(7) and it != easy(500)) {
    saved.keep(it, saved_work([], hints: 1))
  }

  tab = open_with_box("/?remnant=easy-7", saved)
  for button in ["Remnants", "Surprise me"] { tab.click(button) }
  expect heading(tab) == "Easy remnant 500"
  for button in ["Hint", "Remnants", "Surprise me", "Remnants", "Surprise me"] { tab.click(button) }
  expect tab.texts(css("#refusal")) == ["No untouched easy remnant is left in the box."]
  expect tab.address() == "/?remnant=easy-7"
  for control in ["Hard", "Surprise me"] { tab.click(control) }
  expect heading(tab).starts_with("Hard remnant")
}

test "the finished coat offers the box, and Back returns to the whole coat" {
  tab = open_with_finished(Piece.all)
  tab.click(css(".verdict button", text: "Remnants"))
  for button in ["Surprise me", "Hint"] { tab.click(button) }
  expect heading(tab).starts_with("Easy remnant")
  tab.back()
  expect heading(tab) == "The whole coat"
}

test "keys alone choose and sew remnants, and each is a step for Back" {
  tab = open_tab("/")
  for number in ["4", "5"] {
    tab.press_in("Remnants", "enter")
    for key in ["right", "tab", number, "enter", "right", "enter"] { tab.press(key) }
  }

  expect heading(tab) == "Hard remnant 5" and sewn(tab).sum() == 1
  tab.back()
  expect heading(tab) == "Medium remnant 4" and sewn(tab).sum() == 1
}

test "on a phone the box fits, and the remnant comes into sight but ignores a second tap" {
  tab = open_blank_tab()
  tab.add_touch_screen()
  tab.resize(320, 568)
  tab.visit("/")
  for control in ["Remnants", "Hard"] { tab.tap(control) }
  expect not tab.overflows_horizontally(css("html, .box"))
  tab.type("Number", "1")
  tab.tap("Open")
  for part in tab.bounding_boxes(css("main h2, #board, .verdict")) {
    expect 0.0 <= part.y <= 568.0 - part.height
  }

  press_diamonds(tab, way_to_finish(pattern_of(hard(1)))[..1])
  expect heading(tab) == "Hard remnant 1" and sewn(tab).sum() == 0
}
