// Picking a panel only opens it, though the page scrolls between the halves of a double press.
import test_tabs { BrowserTab, css, wait }
import ./player { Screen, heading, middle_of, sew_by_hand, sewn, tally, verdict }
import ./rules/pieces { Piece }
import ./rules/samples { solution }

with test_tabs

fn tag_of(piece: Piece) -> Text { css(".piece[aria-label^='{piece.title}'] .tag") }

fn scroll_to_bottom(tab: BrowserTab) { tab.scroll_by(css(".basket"), 0.0, 9000.0) }

test "a double press on the small coat opens each panel bare, and a later press sews" {
  set_time_limit(120s)
  screen = each(
    Screen { width: 768, height: 1024 },
    Screen { width: 390, height: 844 },
    Screen { width: 800, height: 700, has_touch: false },
  )
  tab = screen.open("/")
  for piece in Piece.all.reversed() {
    scroll_to_bottom(tab)
    screen.press_twice(tab, middle_of(tab, tag_of(piece)))
    expect heading(tab) == piece.title and tally(tab) == "0 dead ends · 0 hints"
    expect verdict(tab)[0] == "Can be finished, with {solution(piece).size} diamonds to go"
    wait(1s)
    sew_by_hand(tab, solution(piece)[..1])
    expect sewn(tab).sum() == 1
  }
}

test "a double tap on the small coat doesn't unpick the panel that it opens" {
  set_time_limit(120s)
  screen = Screen { width: 390, height: 664 }
  tab = screen.open("/")
  tab.tap(tag_of(:waist))
  for _ in 0..53 { tab.press("h") }
  wait(1s)
  tab.tap(tag_of(:left_cuff))
  wait(1s)
  scroll_to_bottom(tab)
  screen.press_twice(tab, middle_of(tab, tag_of(:waist)))
  expect heading(tab) == "Waist" and verdict(tab)[0] == "Can be finished, with 1 diamond to go"
}
