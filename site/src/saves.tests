// Work outlasts a reload, a crash and an earlier version, and damage loses only what's damaged.
import json
import test_tabs { css, open_tab }
import ./player {
  box_key, coat_key, open_at, open_with, progress_with, reload_with, sewn, start_over_and_agree,
  tally, verdict,
}
import ./rules/samples { saved_work, solution }
import ./rules/work { Count }

with test_tabs

// A test can't kill the browser, so this takes away the writes that a kill may lose.
test "work outlasts a crash of the browser" {
  tab = open_tab("/")
  for button in ["Hint", "Hint"] { tab.click(button) }
  for name in tab.stored_keys(:local) { tab.store(:local, name, none, is_heard: false) }
  tab.reload()
  expect sewn(tab).sum() == 2
}

test "a coat that an earlier version saved is carried on, and doesn't come back once it's changed" {
  tab = open_tab("/")
  earlier = json.encode(progress_with([:left_cuff, :collar]))
  tab.store(:local, coat_key, earlier)
  tab.reload()
  expect tab.texts(css(".score")) == ["2 of 10 panels sewn · 2 stars"]
  start_over_and_agree(tab)
  tab.reload()
  expect tab.texts(css(".score")) == ["1 of 10 panels sewn · 1 star"]
  expect tab.stored(:local, coat_key) == earlier
}

test "the game goes on when what's saved is nonsense, or nothing can be saved" {
  tab = open_tab("/")
  reload_with(tab, coat: "moths")
  tab.set_storage_full(true)
  tab.click("Hint")
  tab.click("Hint")
  expect sewn(tab).sum() == 2
}

test "a save that isn't JSON is passed over without a word, and its text is kept" {
  set_time_limit(120s)
  (address, key, to_go) = each(("/", coat_key, 21), ("/?remnant=easy-1", box_key, 29))
  tab = open_tab(address)
  bare = tab.screen()
  tab.click("Hint")
  tab.store(:unsent, key, "moths")
  tab.reload()
  expect tab.screen() == bare and tally(tab) == "0 dead ends · 0 hints"
  tab.click("Hint")
  tab.reload()
  expect verdict(tab)[0] == "Can be finished, with {to_go} diamonds to go"
  expect tab.stored(:unsent, "{key}.unread") == "moths"
}

test "an impossible count in a save isn't shown, earns no star and loses no sewing" {
  (dead_ends, hints, shown) =
    each((-1, -3, "1 dead end · 1 hint"), (0, 1 << 40, "0 dead ends · 1 hint"))
  var saved = progress_with([:collar])
  saved.works[:left_cuff] = saved_work(solution(:left_cuff), dead_ends: dead_ends, hints: hints)
  tab = open_with(saved)
  expect tally(tab) == shown and verdict(tab)[0] == "Finished!"
  expect tab.texts(css(".score")) == ["2 of 10 panels sewn · 1 star"]
}

test "a flaw in one part of a save loses only that part, and the next move keeps the rest" {
  (sound, flawed, score) = each(
    (`"row":12,"column":8`, `"row":12,"column":9`, "2 of 10 panels sewn · 2 stars"),
    (`"hints":0`, `"hints":99999999999999999999`, "3 of 10 panels sewn · 0 stars"),
    (`"waist"`, `"hat"`, "2 of 10 panels sewn · 2 stars"),
  )
  text = json.encode(progress_with([:left_cuff, :collar, :waist]))
  tab = open_tab("/")
  reload_with(tab, coat: text.replace(sound, flawed))
  expect tab.texts(css(".score")) == [score]
  for button in ["Left tail", "Hint"] { tab.click(button) }
  tab.reload()
  expect tab.texts(css(".score")) == [score]
}

test "a hint can't bring a saved count round to none, or overflow it" {
  (hints, shown) = each((-1, "2 hints"), (Int(Count.max_value()), "4,294,967,295 hints"))
  tab = open_at(:left_cuff, saved_work(solution(:left_cuff)[1..], hints: hints))
  tab.click("Hint")
  expect tally(tab) == "0 dead ends · {shown}" and verdict(tab)[0] == "Finished!"
}

test "one diamond of junk in a remnant's save loses only that diamond" {
  tab = open_tab("/")
  for address in ["/", "/?remnant=easy-9", "/?remnant=easy-10"] {
    tab.visit(address)
    for _ in 0..3 { tab.click("Hint") }
  }

  (head, some(tail)) = (tab.stored(:unsent, box_key) else "").cut_text(`"diamonds":[`)
    else panic("no diamond was saved")
  tab.store(:unsent, box_key, head + `"diamonds":["moth",` + (tail.cut(',').1 else ""))
  for (address, left) in [("/", 3), ("/?remnant=easy-9", 2), ("/?remnant=easy-10", 3)] {
    tab.visit(address)
    expect sewn(tab).sum() == left and tally(tab) == "0 dead ends · 3 hints"
    tab.click("Hint")
  }
}
