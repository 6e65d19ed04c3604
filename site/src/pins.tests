// A pinned diamond stays sewn, a hint asks before it takes out a pin, and pins are saved.
import random
import test_tabs { BrowserTab, css, open_tab, wait }
import ./player {
  ask_for, box_key, heading, is_pinning, open_at, open_with_finished, pin, point, press_diamonds,
  reload_with, save_cuff_unheard, start_over_and_agree, tally, verdict,
}
import ./rules/grid { Diamond }
import ./rules/model { pairings, uncovered }
import ./rules/outlook { survey }
import ./rules/panel { Panel }
import ./rules/pieces { Piece }
import ./rules/samples { diamond, saved_work, shuffled_diamonds, solution }
import ./shapes/plane

with test_tabs

// These two are on the left cuff, and together make a dead end.
const crimson = diamond(13, 7, :upright)
const gold = diamond(13, 9, :right)

// These are on Easy remnant 1, and the third makes a dead end.
const trio: List<Diamond> = [
  diamond(4, 16, :upright),
  diamond(8, 18, :left),
  diamond(9, 17, :left),
]

// The board has just these diamonds, and just these pins.
fn expect_board(tab: BrowserTab, diamonds: [Diamond], pins: [Diamond]) {
  expect_drawn(tab, "g:has(> .silk)", diamonds)
  expect_drawn(tab, ".pin", pins)
}

fn expect_drawn(tab: BrowserTab, part: Str, expected: [Diamond]) {
  expect tab.count(css("#board {part}")) == expected.size
  for it in expected {
    expect tab.count(css("#board {part}[transform^='translate({plane.middle(it).svg()})']")) == 1
  }
}

test "with Pins on nothing is sewn, and a pinned diamond stays until it's unpinned" {
  tab = open_tab("/")
  press_diamonds(tab, [crimson])
  expect not is_pinning(tab)
  tab.click("Pins")
  expect verdict(tab)[1] == "Press a diamond to pin or unpin it. Switch Pins off to sew."
  press_diamonds(tab, [crimson, gold])
  expect is_pinning(tab) and tab.count(css(".ghost-diamond")) == 0
  tab.pointer_down()
  point(tab, 13.5, 12.0)
  tab.pointer_up()
  expect_board(tab, [crimson], [crimson])

  tab.click("Pins")
  press_diamonds(tab, [crimson])
  expect_board(tab, [crimson], [crimson])
  expect tally(tab) == "0 dead ends · 0 hints"
    and verdict(tab) == [
      "Can be finished, with 21 diamonds to go",
      "That diamond is pinned. To unpin it, switch Pins on and press it.",
    ]

  tab.press("p")
  expect not tab.has_text(css(".verdict"), "pinned")
  tab.press("enter")
  expect_board(tab, [], [])
  expect verdict(tab)[0] == "Can be finished, with 22 diamonds to go"
}

test "the keyboard pins with the button on or off, and the cursor says so" {
  tab = open_tab("/")
  tab.press_in(css("#board"), "right")
  for key in ["p", "enter", "p", "enter"] { tab.press(key) }
  expect tab.texts(css(".stage .sr-only")) == ["Row 12, column 7: left diamond sewn and pinned"]
  tab.press_in("Pins", "enter")
  tab.press_in(css("#board"), each("p", "enter"))
  expect tab.texts(css(".stage .sr-only")) == ["Row 12, column 7: left diamond sewn"]
  for key in ["down", "enter", "p"] { tab.press(key) }
  expect_board(tab, [diamond(12, 8, :left)], [])
}

// The left cuff's first hint sews this.
const teal = diamond(12, 8, :left)

test "with Pins on, a hint sews without pinning, and pinning that diamond ends the hint's marks" {
  tab = open_tab("/")
  for button in ["Pins", "Hint"] { tab.click(button) }
  expect_board(tab, [teal], [])
  expect is_pinning(tab) and tab.count(css(".hinted")) == 1
  expect verdict(tab)[1] == "The hint sewed a triangle that had only one free neighbor left."
  press_diamonds(tab, [teal])
  expect_board(tab, [teal], [teal])
  expect tab.count(css(".hinted")) == 0
  expect verdict(tab)[1] == "Press a diamond to pin or unpin it. Switch Pins off to sew."
}

test "the page says that a diamond is pinned only until Pins is switched or the panel is left" {
  set_time_limit(120s)
  tab = open_tab("/")
  for button in ["Pins", "Hint"] { tab.click(button) }
  press_diamonds(tab, [teal])
  tab.click("Pins")
  for buttons in [["Pins", "Pins"], ["Collar", "Left cuff"]] {
    press_diamonds(tab, [teal])
    expect verdict(tab)[1] == "That diamond is pinned. To unpin it, switch Pins on and press it."
    for button in buttons { tab.click(button) }
    expect verdict(tab)[1]
      == "Every free triangle can still find a partner. Press a diamond to unpick it."
  }

  expect_board(tab, [teal], [teal])
}

test "at a dead end, a hint unpicks the newer diamond, or the older if the newer is pinned" {
  (pins, left) = each(([gold][..0], crimson), ([gold][..], gold))
  tab = open_tab("/")
  press_diamonds(tab, [crimson, gold])
  expect verdict(tab) == ["Dead end", "2 downward triangles must share only 1 free neighbor."]
  pin(tab, pins)
  tab.click("Hint")
  expect_board(tab, [left], pins)
  expect verdict(tab)[0] == "Can be finished, with 21 diamonds to go"
  expect tally(tab) == "1 dead end · 1 hint"
}

test "on a remnant, a hint keeps the pinned diamonds, and then the older ones" {
  (pins, left) = each((trio[2..], [trio[0], trio[2]]), (trio[1..], [trio[1], trio[2]]))
  tab = open_tab("/?remnant=easy-1")
  press_diamonds(tab, trio[..2])
  expect verdict(tab)[0] != "Dead end"
  press_diamonds(tab, trio[2..])
  expect verdict(tab)[0] == "Dead end"
  pin(tab, pins)
  tab.click("Hint")
  expect_board(tab, left, pins)
  expect verdict(tab)[0] == "Can be finished, with 28 diamonds to go"
}

test "a pin is undone and redone, outlasts a reload and shows in a second tab" {
  (address, it) = each(("/", crimson), ("/?remnant=easy-1", trio[0]))
  tab = open_tab(address)
  press_diamonds(tab, [it])
  tab.click("Pins")
  press_diamonds(tab, [it])
  for (button, diamonds, pins) in [("Undo", 1, 0), ("Undo", 0, 0), ("Redo", 1, 0), ("Redo", 1, 1)] {
    tab.click(button)
    expect_board(tab, [it][..diamonds], [it][..pins])
  }

  tab.reload()
  expect_board(tab, [it], [it])
  expect not is_pinning(tab)
  expect_board(open_tab(address), [it], [it])
}

test "a pinned panel earns its star, shows its pin only when flat, and loses it on starting over" {
  set_time_limit(120s)
  :open(rest) = survey(Panel.sewn(Piece.left_cuff.cut().cloth, [crimson])) else panic("a dead end")
  tab = open_tab("/")
  tab.set_frame_rate(4)
  press_diamonds(tab, [crimson])
  pin(tab, [crimson])
  press_diamonds(tab, rest)
  wait(4s)
  expect verdict(tab)[0] == "Finished, with a star!"
  expect tab.count(css("#relief")) == 1 and tab.count(css(".pin")) == 0
  tab.click("Lay it flat")
  wait(2s)
  expect_board(tab, rest + [crimson], [crimson])

  start_over_and_agree(tab)
  wait(1s)
  press_diamonds(tab, [crimson])
  expect_board(tab, [crimson], [])
}

test "a pin that's edited into junk loses nothing else" {
  tab = open_tab("/?remnant=easy-1")
  press_diamonds(tab, trio[..2])
  pin(tab, trio[..2])
  saved = tab.stored(:unsent, box_key) else ""
  reload_with(tab, box: saved.replace(`"pins":[40161`, `"pins":["moth"`))
  expect_board(tab, trio[..2], [trio[1]])
  expect tally(tab) == "0 dead ends · 0 hints"
}

test "Pins is off whenever a panel opens" {
  tab = open_tab("/")
  for way in 0..4 {
    tab.click("Pins")
    expect is_pinning(tab)
    match way {
      0 => tab.click("Collar")
      1 => ask_for(tab, "Easy", "7")
      2 => tab.back()
      else => tab.forward()
    }

    expect not is_pinning(tab)
  }
}

test "a finished coat's panel stays flat while it's pinned, and the flat coat shows the pin" {
  set_time_limit(120s)
  tab = open_with_finished(Piece.all)
  tab.set_reduced_motion(true)
  for button in ["Left cuff, starred", "Lay it flat", "Pins"] { tab.click(button) }
  wait(500ms)
  press_diamonds(tab, solution(:left_cuff)[..2])
  tab.click("Undo")
  expect_board(tab, solution(:left_cuff), solution(:left_cuff)[..1])
  for button in ["See the whole coat", "Lay it flat"] { tab.click(button) }
  expect tab.count(css("#whole-coat .pin")) == 1

  other = open_tab("/")
  other.click("Collar, starred")
  start_over_and_agree(other)
  expect heading(tab) == "Left cuff"
  expect not is_pinning(tab)
}

test "another tab's pin holds against Undo and a press, even before this one has heard of it" {
  tab = open_tab("/")
  press_diamonds(tab, [crimson])
  pinned = saved_work([crimson], pins: [crimson])
  if each(true, false) { save_cuff_unheard(tab, pinned) } else { pin(open_tab("/"), [crimson]) }
  if each(true, false) { tab.press("ctrl+z") }
  press_diamonds(tab, [crimson])
  expect_board(tab, [crimson], [crimson])
  expect tab.has_text(css(".verdict"), "That diamond is pinned") and tab.is_disabled("Undo")
}

test "at a dead end, a pinned diamond says so beside the reason, even on a small phone" {
  tab = open_tab("/")
  tab.resize(320, 568)
  press_diamonds(tab, [crimson, gold])
  tab.press("p")
  tab.click("Show the trouble spot")
  press_diamonds(tab, [gold])
  expect verdict(tab)[1]
    == "That diamond is pinned. 2 purple triangles must share only 1 free neighbor, shown in white."
  (strip, button) = (tab.bounding_box(css(".verdict")), tab.bounding_box("Hide the trouble spot"))
  expect button.y + button.height <= strip.y + strip.height
}

fn open_with_pinned_dead_end() -> BrowserTab {
  open_at(:left_cuff, saved_work([crimson, gold], dead_ends: 1, pins: [crimson, gold]))
}

test "if the pinned diamonds make a dead end by themselves, a hint asks before it takes one" {
  tab = open_with_pinned_dead_end()
  tab.click("Hint")
  tab.click("Keep my pins")
  tab.press("h")
  expect tab.is_visible("Take out 1 pin for a hint?") and tab.is_focused("Keep my pins")
  tab.press("escape")
  expect_board(tab, [crimson, gold], [crimson, gold])
  expect tally(tab) == "1 dead end · 0 hints" and tab.is_disabled("Undo")

  for button in ["Hint", "Take out 1 pin"] { tab.click(button) }
  expect_board(tab, [crimson], [crimson])
  expect verdict(tab)[0] == "Can be finished, with 21 diamonds to go"
  expect tally(tab) == "1 dead end · 1 hint"
  tab.click("Undo")
  expect_board(tab, [crimson, gold], [crimson, gold])
  tab.click("Hint")
  expect tab.is_visible("Take out 1 pin")
}

test "the question about pins is withdrawn by going Back, or by another tab's move" {
  tab = open_with_pinned_dead_end()
  ask_for(tab, "Easy", "7")
  for button in ["Left cuff", "Hint"] { tab.click(button) }
  expect tab.is_visible("Take out 1 pin")
  if each(true, false) {
    tab.back()
    expect not tab.is_visible("Take out 1 pin")
    tab.forward()
  } else {
    other = open_tab("/")
    for button in ["Hint", "Take out 1 pin", "Undo"] { other.click(button) }
  }

  expect not tab.is_visible("Take out 1 pin")
  expect_board(tab, [crimson, gold], [crimson, gold])
}

test "a yes covers only the pin that was asked for, even if another tab's change is unheard" {
  tab = open_with_pinned_dead_end()
  tab.click("Hint")
  save_cuff_unheard(tab, saved_work([gold, crimson], dead_ends: 1, pins: [crimson, gold]))
  tab.click("Take out 1 pin")
  expect_board(tab, [crimson, gold], [crimson, gold])
  tab.click("Take out 1 pin")
  expect_board(tab, [gold], [gold])
}

fn question(tab: BrowserTab) -> List<Text> { tab.texts(css("dialog h2, dialog p")) }

test "where one pin would do but the hint takes two, it says that the player may lose fewer" {
  set_time_limit(120s)
  three = [diamond(15, 9, :upright), crimson, diamond(13, 8, :left)]
  tab = open_tab("/")
  press_diamonds(tab, three)
  pin(tab, three)
  tab.click("Hint")
  expect question(tab) == [
    "Take out 2 pins for a hint?",
    "Your pinned diamonds make a dead end by themselves. The hint keeps each one that it can, oldest first, and would unpin and unpick 2 of them. You may lose fewer by choosing for yourself.",
  ]

  if each(true, false) {
    tab.click("Take out 2 pins")
    expect_board(tab, three[..1], three[..1])
    expect verdict(tab)[0] == "Can be finished, with 21 diamonds to go"
    expect tally(tab) == "1 dead end · 1 hint"
  } else {
    tab.click("Keep my pins")
    wait(1s)
    pin(tab, three[..1])
    press_diamonds(tab, three[..1])
    expect_board(tab, three[1..], three[1..])
    expect verdict(tab)[0] == "Can be finished, with 20 diamonds to go"
    expect tally(tab) == "1 dead end · 0 hints"
  }
}

test "where the hint takes one pin, it says nothing about losing fewer" {
  set_time_limit(120s)
  tab = open_tab("/")
  press_diamonds(tab, [crimson, gold])
  pin(tab, [crimson, gold])
  tab.click("Hint")
  expect question(tab) == [
    "Take out 1 pin for a hint?",
    "Your pinned diamonds make a dead end by themselves. The hint keeps each one that it can, oldest first, and would unpin and unpick 1 of them.",
  ]
}

fn leave_a_way(diamonds: [Diamond]) -> Bool {
  pairings(uncovered(Piece.left_cuff.cut().cloth, diamonds)) > 0
}

test "whatever is pinned, all that a hint's question says is true by the plain model" {
  set_time_limit(120s)
  seed = u32(each(0..24))
  bare = Panel(Piece.left_cuff.cut().cloth)
  var rng = random.new(seed)
  diamonds = Panel.sewn(bare.cloth, shuffled_diamonds(bare, seed)[..4 + rng.below(20)]).diamonds
  pins = diamonds.filter(_ => rng.below(4) > 0)
  var kept = List<Diamond>()
  for it in pins {
    if leave_a_way(kept + [it]) { kept.push(it) }
  }

  // The pins are saved newest first, since it's the diamonds' age that counts.
  tab = open_at(:left_cuff, saved_work(diamonds, pins: pins.reversed()))
  tab.click("Hint")
  expect tab.is_visible("Keep my pins") == not leave_a_way(pins)
  if leave_a_way(pins) { return }

  // Only a loss of one is sure to be the least.
  (words, lost) = (question(tab)[1], pins.size - kept.size)
  expect words.contains("You may lose fewer") == (lost > 1)
  expect words.contains("unpin and unpick {lost} of them")
  tab.click("Take out {lost.with_noun("pin", "pins")}")
  expect_drawn(tab, ".pin", kept)
}
