// Tabs share their work, and none loses or undoes another's.
import json
import random
import test_tabs { BrowserTab, css, open_tab }
import ./player {
  ask_for, box_key, heading, open_with_box, save_cuff_unheard, sewn, start_over_and_agree, tally,
  verdict,
}
import ./rules/samples { at, box_with, easy, saved_work, solution, way_to_finish }
import ./rules/stock { pattern_of }

with test_tabs

type Deed = hint | undo | redo | start_over | change_panel | reload

// Moves come up more often than the rest, so that there's a history to lose.
const deeds: List<Deed> = Deed.all + [Deed.hint, :hint, :undo, :undo, :redo]

// The two remnants have the same number, so only the grade tells them apart.
table Spot | heading: Str       | grade: Str? {
  cuff     | "Left cuff"        | none
  collar   | "Collar"           | none
  easy     | "Easy remnant 7"   | "Easy"
  medium   | "Medium remnant 7" | "Medium"
}

// With only hints to sew them, a panel's diamonds are known by their number.
data Sewing { diamonds: Int = 0, hints: Int = 0 }
data Seat { tab: BrowserTab, spot: Spot = :cuff, undos: Int = 0, redos: Int = 0 }

fn Seat.at(self, spot: Spot) -> Seat { Seat { tab: @tab, spot } }

fn Seat.go_to(edit self, spot: Spot, edit last_piece: Spot) {
  if spot.grade is some(grade) {
    ask_for(@tab, grade, "7")
  } else {
    @tab.click(spot.heading)
    last_piece = spot
  }

  self = @at(spot)
}

// Does the deed both in the tab and in the model, unless the model says that it can't be done.
fn Seat.act(edit self, deed: Deed, elsewhere: Spot, edit sewing: Sewing, edit last_piece: Spot) {
  match deed {
    :hint => {
      @tab.click("Hint")
      sewing = Sewing { diamonds: sewing.diamonds + 1, hints: sewing.hints + 1 }
      (@undos, @redos) = (@undos + 1, 0)
    }
    :undo if @undos > 0 => {
      @tab.click("Undo")
      (sewing.diamonds, @undos, @redos) = (sewing.diamonds - 1, @undos - 1, @redos + 1)
    }
    :redo if @redos > 0 => {
      @tab.click("Redo")
      (sewing.diamonds, @undos, @redos) = (sewing.diamonds + 1, @undos + 1, @redos - 1)
    }
    :start_over if sewing.hints > 0 => {
      start_over_and_agree(@tab)
      sewing = Sewing {}
      self = @at(@spot)
    }
    :change_panel => @go_to(elsewhere, edit last_piece)
    :reload => {
      @tab.reload()
      self = @at(if @spot.grade is none { last_piece } else { @spot })
    }
    else => {}
  }
}

test "two tabs share all their work, and each keeps Undo until the other changes its panel" {
  set_time_limit(120s)
  take_turns([:cuff, :collar], each(0..4))
}

test "two tabs share their work on remnants, and work on one never changes another's or the coat's" {
  set_time_limit(120s)
  (first, seed) = each((Spot.cuff, 1), (Spot.medium, 2))
  take_turns([first, :easy], seed)
}

// Both tabs begin at the first of the two spots.
fn take_turns(spots: [Spot], seed: Int) {
  var seats = [Seat { tab: open_tab("/") }, Seat { tab: open_tab("/") }]
  var sewings = Spot.all.map(_ => Sewing {}), last_piece = Spot.cuff, rng = random.new(seed)
  for edit seat in seats { seat.go_to(spots[0], edit last_piece) }
  for _ in 0..50 {
    (mine, deed) = (rng.below(2), deeds[rng.below(deeds.size)])
    other = 1 - mine
    spot = seats[mine].spot
    before = sewings[Int(spot)]
    seats[mine].act(deed, spots[Int(spot == spots[0])], edit sewings[Int(spot)], edit last_piece)
    if seats[other].spot == spot and sewings[Int(spot)] != before {
      seats[other] = seats[other].at(spot)
    }

    for seat in seats { expect_to_show(seat, sewings[Int(seat.spot)]) }
  }
}

fn expect_to_show(seat: Seat, sewing: Sewing) {
  expect heading(seat.tab) == seat.spot.heading
  expect sewn(seat.tab).sum() == sewing.diamonds
  expect tally(seat.tab) == "0 dead ends · {sewing.hints.with_noun("hint", "hints")}"
  expect seat.tab.is_enabled("Undo") == (seat.undos > 0)
  expect seat.tab.is_enabled("Redo") == (seat.redos > 0)
}

test "two tabs sew by turns, and neither loses or undoes the other's work" {
  (first, second) = (open_tab("/"), open_tab("/"))
  first.click("Hint")
  second.click("Hint")
  expect sewn(first).sum() == 2 and first.is_disabled("Undo")
  second.click("Collar")
  second.click("Hint")
  first.click("Hint")
  expect sewn(first).sum() == 3 and sewn(second).sum() == 1
  expect second.count(css(".piece .silk")) == 4
}

test "Undo and Redo outlast what another tab does on another panel" {
  (first, second) = (open_tab("/"), open_tab("/"))
  for button in ["Hint", "Hint", "Undo"] { first.click(button) }
  for button in ["Collar", "Hint"] { second.click(button) }
  expect first.is_enabled("Undo") and first.is_enabled("Redo")
  first.click("Redo")
  expect sewn(first).sum() == 2 and sewn(second).sum() == 1
}

test "a tab that hasn't yet heard of another's move doesn't erase its diamonds or its counts" {
  (button, sewn_after, shown) =
    each(("Hint", 6, "2 dead ends · 4 hints"), ("Undo", 5, "2 dead ends · 3 hints"))
  tab = open_tab("/")
  tab.click("Hint")
  save_cuff_unheard(tab, saved_work(solution(:left_cuff)[..5], dead_ends: 2, hints: 3))
  tab.click(button)
  expect sewn(tab).sum() == sewn_after and tally(tab) == shown
  tab.reload()
  expect sewn(tab).sum() == sewn_after and tally(tab) == shown
}

test "a tab that hasn't yet heard of another's work on remnants doesn't erase it" {
  tab = open_with_box("/?remnant=easy-9", box_with([]))
  var saved = box_with([easy(10)])
  saved.keep(easy(9), saved_work(way_to_finish(pattern_of(easy(9)))[..5], hints: 3))
  tab.store(:unsent, box_key, json.encode(saved), is_heard: false)
  tab.click("Hint")
  expect sewn(tab).sum() == 6 and tally(tab) == "0 dead ends · 4 hints"
  tab.visit("/?remnant=easy-10")
  expect verdict(tab)[0] == "Finished, with a star!"
}
