import random
import test_tabs { BrowserTab, css, open_tab }
import ./player { sewn, tally }

with test_tabs

type Deed = hint | undo | redo | start_over | change_panel | reload

// Moves come up more often than the rest, so that there's a history to lose.
const deeds: List<Deed> = Deed.all + [Deed.hint, :hint, :undo, :undo, :redo]

// With only hints to sew them, a panel's diamonds are known by their number.
data Sewing { diamonds: Int = 0, hints: Int = 0 }
data Seat { tab: BrowserTab, is_collar: Bool = false, undos: Int = 0, redos: Int = 0 }

fn Seat.at(self, is_collar: Bool) -> Seat { Seat { tab: @tab, is_collar } }

fn title_of(is_collar: Bool) -> Str {
  if is_collar { "Collar" } else { "Left cuff" }
}

// Does the deed both in the tab and in the model, unless the model says that it can't be done.
fn Seat.act(edit self, deed: Deed, edit sewing: Sewing, edit was_collar_last: Bool) {
  match deed {
    :hint => {
      @tab.click("Hint")
      sewing = Sewing { diamonds: sewing.diamonds + 1, hints: sewing.hints + 1 }
      (@undos, @redos) = (@undos + 1, 0)
    }
    :undo if @undos > 0 => {
      @tab.click("Undo")
      (sewing.diamonds, @undos, @redos) = (sewing.diamonds - 1, @undos - 1, @redos + 1)
    }
    :redo if @redos > 0 => {
      @tab.click("Redo")
      (sewing.diamonds, @undos, @redos) = (sewing.diamonds + 1, @undos + 1, @redos - 1)
    }
    :start_over if sewing.hints > 0 => {
      for button in ["Start over", "Unpick it all"] { @tab.click(button) }
      sewing = Sewing {}
      self = @at(@is_collar)
    }
    :change_panel => {
      was_collar_last = not @is_collar
      @tab.click(title_of(was_collar_last))
      self = @at(was_collar_last)
    }
    :reload => {
      @tab.reload()
      self = @at(was_collar_last)
    }
    else => {}
  }
}

test "two tabs share all their work, and each keeps Undo until the other changes its panel" {
  set_time_limit(120s)
  var seats = [Seat { tab: open_tab("/") }, Seat { tab: open_tab("/") }]
  var sewings = [Sewing {}, Sewing {}], was_collar_last = false, rng = random.new(each(0..4))
  for _ in 0..50 {
    (mine, deed) = (rng.below(2), deeds[rng.below(deeds.size)])
    other = 1 - mine
    is_collar = seats[mine].is_collar
    before = sewings[Int(is_collar)]
    seats[mine].act(deed, edit sewings[Int(is_collar)], edit was_collar_last)
    if seats[other].is_collar == is_collar and sewings[Int(is_collar)] != before {
      seats[other] = seats[other].at(is_collar)
    }

    for seat in seats { expect_to_show(seat, sewings[Int(seat.is_collar)]) }
  }
}

fn expect_to_show(seat: Seat, sewing: Sewing) {
  expect seat.tab.texts(css("main h2")) == [title_of(seat.is_collar)]
  expect sewn(seat.tab).sum() == sewing.diamonds
  expect tally(seat.tab) == "0 dead ends · {sewing.hints.with_noun("hint", "hints")}"
  expect seat.tab.is_enabled("Undo") == (seat.undos > 0)
  expect seat.tab.is_enabled("Redo") == (seat.redos > 0)
}
