// A remnant plays as a coat panel does, never counts toward the coat, and is shared by its address.
import test_tabs { BrowserTab, css, open_tab, wait }
import ./player {
  box_key, coat_key, finish_by_hints, heading, open_with_box, open_with_finished, press_diamonds,
  sewn, start_over_and_agree, tally, verdict,
}
import ./rules/inspection { forced, traps_by_trial }
import ./rules/pieces { Piece }
import ./rules/samples { box_with, easy, hard, medium, way_to_finish }
import ./rules/stock { pattern_of }
import ./shapes/plane

with test_tabs

test "a remnant is sewn by hand to a star and tilts, and the coat doesn't count it" {
  set_time_limit(120s)
  diamonds = way_to_finish(pattern_of(easy(1)))
  tab = open_tab("/?remnant=easy-1")
  tab.set_frame_rate(4)
  expect heading(tab) == "Easy remnant 1" and 20 <= diamonds.size <= 30
  expect verdict(tab)[0] == "Can be finished, with {diamonds.size} diamonds to go"
  needed = tab.texts(css(".basket li")).filter_map(line => line.words().list()[2].to_int())
  expect needed.sum() == diamonds.size
  expect tab.count(css(".chosen, .piece[aria-current=true]")) == 0

  press_diamonds(tab, diamonds)
  expect verdict(tab)[0] == "Finished, with a star!" and sewn(tab) == needed
  wait(4s)
  expect tab.count(css("#relief .of-silk")) == diamonds.size
  expect tab.texts(css(".score")) == ["0 of 10 panels sewn · 0 stars"]
}

test "a remnant that's finished by hints has no star, and offers the next unfinished one" {
  set_time_limit(120s)
  tab = open_with_box("/?remnant=easy-999", box_with([easy(1), hard(2)]))
  finish_by_hints(tab)
  expect verdict(tab)[0] == "Finished!"
  expect tab.texts(css(".verdict button")) == ["Lay it flat", "Next: Easy remnant 2"]
  tab.click("Next: Easy remnant 2")
  expect heading(tab) == "Easy remnant 2" and tab.address() == "/?remnant=easy-2"
}

test "a finished remnant offers the box once its whole grade is finished" {
  set_time_limit(120s)
  tab = open_with_box("/?remnant=easy-5", box_with(easy(5).grade.remnants()))
  expect tab.texts(css(".verdict button")) == ["Lay it flat", "Remnants"]
}

fn drawing(tab: BrowserTab) -> List<Text?> {
  [
    tab.attribute(css("#board .hem"), "d"),
    tab.attribute(css("#board path + .patch"), "transform"),
    tab.attribute(css("#board .patch + .pearl-button"), "transform"),
  ]
}

test "a link shows the same cloth to another player, with their own work" {
  set_time_limit(120s)
  sender = open_tab("/?remnant=hard-42", browser: "sender")
  for _ in 0..3 { sender.click("Hint") }
  sender.click("Copy link")
  link = sender.copied() else panic("nothing was copied")
  expect link.starts_with("http") and link.ends_with("/?remnant=hard-42")
  expect sender.is_visible("Link copied.")

  friend = open_with_finished(Piece.all)
  friend.visit("/?" + (link.cut('?').1 else ""))
  expect heading(friend) == "Hard remnant 42" and drawing(friend) == drawing(sender)
  expect drawing(friend)[0] == plane.outline(pattern_of(hard(42)).cut.extent())
  expect sewn(friend).sum() == 0 and tally(friend) == "0 dead ends · 0 hints"
  sender.reload()
  expect sewn(sender).sum() == 3 and tally(sender) == "0 dead ends · 3 hints"

  for button in ["How to play", "Back to the remnant"] { friend.click(button) }
  friend.press("h")
  expect tally(friend) == "0 dead ends · 1 hint"
  friend.visit("/")
  expect heading(friend) == "The whole coat" and tally(friend) == "0 dead ends · 0 hints"
}

test "a trap is a dead end, which a hint unpicks, and starting over keeps the cloth" {
  set_time_limit(120s)
  start = forced(pattern_of(medium(7)).cut)
  tab = open_tab("/?remnant=medium-7")
  bare = drawing(tab)
  press_diamonds(tab, start.diamonds + traps_by_trial(start)[..1])
  expect verdict(tab)[0] == "Dead end" and tally(tab) == "1 dead end · 0 hints"
  tab.click("Show the trouble spot")
  expect tab.count(css(".neighbors text")) == tab.count(css(".pocket text")) - 1
  tab.click("Hint")
  expect verdict(tab)[1] == "The hint unpicked 1 diamond that stood in the way."
  expect sewn(tab).sum() == start.diamonds.size

  start_over_and_agree(tab)
  expect sewn(tab).sum() == 0 and drawing(tab) == bare
}

test "an address that names no remnant says so, and shows the coat as it was" {
  tab = open_tab("/")
  for button in ["Waist", "Hint"] { tab.click(button) }
  before = tab.stored(:unsent, coat_key)
  for name in ["hard-0", "hard-1000", "silk-3", "hard", ""] {
    tab.visit("/?remnant={name}")
    expect tab.texts(css(".no-such")) == ["There’s no such remnant, so here’s the coat."]
    expect heading(tab) == "Waist" and sewn(tab).sum() == 1
  }

  expect tab.stored(:unsent, coat_key) == before
  expect tab.stored(:unsent, box_key) is none
  tab.click("Waist")
  expect tab.count(css(".no-such")) == 0
    and tab.address() == "/"
    and not tab.is_visible("Copy link")
}
