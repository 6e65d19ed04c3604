import test_tabs { BrowserTab, css, open_tab }
import ./player { sewn, tally }

type Deed = hint | undo | redo | start_over | open(is_collar: Bool) | reload
data Turn { is_first_tab: Bool, deed: Deed }
type Turns = List<Turn> where it.size <= 20

// With only hints to sew them, a panel's diamonds are known by their number.
data Sewing { diamonds: Int = 0, hints: Int = 0 }
data Seat { tab: BrowserTab, is_collar: Bool = false, undos: Int = 0, redos: Int = 0 }

fn Seat.at(self, is_collar: Bool) -> Seat { Seat { tab: @tab, is_collar } }

fn title(is_collar: Bool) -> Str {
  if is_collar { "Collar" } else { "Left cuff" }
}

// Does the deed both in the tab and in the model, unless the model says that it can't be done.
fn Seat.act(edit self, deed: Deed, edit sewing: Sewing, edit was_collar_last: Bool) {
  match deed {
    :hint => {
      @tab.click("Hint")
      sewing = Sewing { diamonds: sewing.diamonds + 1, hints: sewing.hints + 1 }
      (@undos, @redos) = (@undos + 1, 0)
    }
    :undo if @undos > 0 => {
      @tab.click("Undo")
      (sewing.diamonds, @undos, @redos) = (sewing.diamonds - 1, @undos - 1, @redos + 1)
    }
    :redo if @redos > 0 => {
      @tab.click("Redo")
      (sewing.diamonds, @undos, @redos) = (sewing.diamonds + 1, @undos + 1, @redos - 1)
    }
    :start_over if sewing.hints > 0 => {
      for button in ["Start over", "Unpick it all"] { @tab.click(button) }
      sewing = Sewing {}
      self = @at(@is_collar)
    }
    :open(is_collar) if is_collar != @is_collar => {
      @tab.click(title(is_collar))
      was_collar_last = is_collar
      self = @at(is_collar)
    }
    :reload => {
      @tab.reload()
      self = @at(was_collar_last)
    }
    else => {}
  }
}

test "two tabs share all their work, and each keeps Undo until the other changes its panel" (
  turns: Turns,
) with test_tabs {
  set_time_limit(120s)
  var seats = [Seat { tab: open_tab("/") }, Seat { tab: open_tab("/") }]
  var sewings = [Sewing {}, Sewing {}], was_collar_last = false
  for turn in turns {
    (mine, other) = if turn.is_first_tab { (0, 1) } else { (1, 0) }
    is_collar = seats[mine].is_collar
    before = sewings[Int(is_collar)]
    seats[mine].act(turn.deed, edit sewings[Int(is_collar)], edit was_collar_last)
    if seats[other].is_collar == is_collar and sewings[Int(is_collar)] != before {
      seats[other] = seats[other].at(is_collar)
    }

    for seat in seats { expect_to_show(seat, sewings[Int(seat.is_collar)]) }
  }
}

fn expect_to_show(seat: Seat, sewing: Sewing) {
  expect seat.tab.texts(css("main h2")) == [title(seat.is_collar)]
  expect sewn(seat.tab).sum() == sewing.diamonds
  expect tally(seat.tab) == "0 dead ends · {sewing.hints.with_noun("hint", "hints")}"
  expect seat.tab.is_enabled("Undo") == (seat.undos > 0)
  expect seat.tab.is_enabled("Redo") == (seat.redos > 0)
}
