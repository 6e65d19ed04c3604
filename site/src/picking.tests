// Picking a panel only opens it, though the page scrolls between the halves of a double press.
import json
import test_tabs { BrowserTab, css, wait }
import ./player {
  Screen, box_key, coat_key, heading, middle_of, press_diamonds, progress_with, reload_with, sewn,
  tally, verdict,
}
import ./rules/pieces { Piece }
import ./rules/progress { Progress }
import ./rules/remnant { Grade }
import ./rules/work { Work }
import ./rules/samples { box_with, saved_work, solution }
import ./shapes/plane { Point }

with test_tabs

fn tag_of(piece: Piece) -> Text { css(".piece[aria-label^='{piece.title}'] .tag") }

fn scroll(tab: BrowserTab, down: F64) { tab.scroll_by(css(".basket"), 0.0, down) }

fn scroll_to_bottom(tab: BrowserTab) { scroll(tab, 9000.0) }

test "a double press on the small coat opens each panel bare, and a later press sews" {
  set_time_limit(120s)
  screen = each(
    Screen { width: 768, height: 1024 },
    Screen { width: 390, height: 844 },
    Screen { width: 800, height: 700, has_touch: false },
  )
  tab = screen.open("/")
  for piece in Piece.all.reversed() {
    scroll_to_bottom(tab)
    screen.press_twice(tab, middle_of(tab, tag_of(piece)))
    expect heading(tab) == piece.title and tally(tab) == "0 dead ends · 0 hints"
    expect verdict(tab)[0] == "Can be finished, with {solution(piece).size} diamonds to go"
    wait(1s)
    press_diamonds(tab, solution(piece)[..1])
    expect sewn(tab).sum() == 1
  }
}

test "a double tap on the small coat doesn't unpick the panel that it opens" {
  set_time_limit(120s)
  screen = Screen { width: 390, height: 664 }
  tab = screen.open("/")
  tab.tap(tag_of(:waist))
  for _ in 0..53 { tab.press("h") }
  wait(1s)
  tab.tap(tag_of(:left_cuff))
  wait(1s)
  scroll_to_bottom(tab)
  screen.press_twice(tab, middle_of(tab, tag_of(:waist)))
  expect heading(tab) == "Waist" and verdict(tab)[0] == "Can be finished, with 1 diamond to go"
}

// The first press opens a panel and changes no work, and the second changes nothing at all.
fn expect_only_to_open(screen: Screen, tab: BrowserTab, place: Point, title: Str) {
  saved_before = saved_works(tab)
  screen.press(tab, place)
  expect heading(tab) == title
  shown = tab.screen()
  wait(400ms)
  screen.press(tab, place)
  expect tab.screen() == shown and saved_works(tab) == saved_before
  wait(1s)
}

fn saved_works(tab: BrowserTab) -> (Map<Piece, Work>?, Text?) {
  coat = Progress.from_save(tab.stored(:unsent, coat_key) else "")
  (coat?.works, tab.stored(:unsent, box_key))
}

// The tails and the first dozen easy remnants are finished, and the other panels are half sewn. The
// left tail is open.
fn open_half_sewn_coat(screen: Screen) -> BrowserTab {
  var saved = progress_with(Piece.all)
  for piece in Piece.all[..8] {
    way = solution(piece)
    saved.works[piece] = saved_work(way[..way.size / 2], pins: way[..2])
  }

  box = box_with(Grade.easy.remnants()[..12])
  tab = screen.open("/")
  reload_with(tab, coat: json.encode(saved), box: json.encode(box))
  tab.click(tag_of(:left_tail))
  wait(1s)
  tab
}

const small_screens: List<Screen> = [
  Screen { width: 320, height: 480 },
  Screen { width: 600, height: 540, has_touch: false },
]

test "whatever scrolls under a double press on the small coat, the panel is only opened" {
  set_time_limit(120s)
  screen = small_screens[each(0..small_screens.size)]
  tab = open_half_sewn_coat(screen)
  part = each(".tools", ".stage", ".verdict .primary", ".piece[aria-label=Collar]")
  level = min(middle_of(tab, css(part)).y, F64(screen.height) - 5.0)

  // These lie from left to right, and so come under different buttons.
  for piece in [Piece.left_tail, :waist, :right_front, :right_cuff] {
    scroll_to_bottom(tab)
    scroll(tab, middle_of(tab, tag_of(piece)).y - level)
    expect_only_to_open(screen, tab, middle_of(tab, tag_of(piece)), piece.title)
  }
}

test "a double press in the box of remnants, or on the next panel's button, only opens the panel" {
  set_time_limit(120s)
  screen = small_screens[each(0..small_screens.size)]
  tab = open_half_sewn_coat(screen)
  expect_only_to_open(screen, tab, middle_of(tab, "Next panel"), "Left cuff")
  for number in [1, 12] {
    tab.click("Remnants")
    listed = css(".shelf button", text: "Easy {number} starred")
    tab.hover(listed)
    expect_only_to_open(screen, tab, middle_of(tab, listed), "Easy remnant {number}")
  }

  expect_only_to_open(screen, tab, middle_of(tab, css(".verdict .primary")), "Easy remnant 13")
  tab.click("Remnants")
  tab.type("Number", "14")
  expect_only_to_open(screen, tab, middle_of(tab, "Open"), "Easy remnant 14")
}
