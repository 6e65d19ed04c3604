import json
import test_tabs { css, open_tab }
import ../player {
  coat_key, finish_by_hints, heading, open_at, open_with, open_with_finished, progress_with,
  reload_with, save_cuff_unheard, sewn, start_over_and_agree, tally, verdict,
}
import ../rules/samples { saved_work, solution }
import ../rules/work { Count }

with test_tabs

test "each panel keeps its own work, through a change of panel and a reload" {
  tab = open_tab("/")
  for button in ["Hint", "Waist", "Hint", "Hint"] { tab.click(button) }
  tab.reload()
  expect heading(tab) == "Waist" and tally(tab) == "0 dead ends · 2 hints"
  expect verdict(tab)[0] == "Can be finished, with 52 diamonds to go"
  expect tab.count(css("[aria-label=Waist] .silk")) == 2 and tab.count(css(".piece .silk")) == 3
  tab.click("Left cuff")
  expect sewn(tab) == [1, 0, 0]
}

// A test can't kill the browser, so this takes away the writes that a kill may lose.
test "work outlasts a crash of the browser" {
  tab = open_tab("/")
  for button in ["Hint", "Hint"] { tab.click(button) }
  for name in tab.stored_keys(:local) { tab.store(:local, name, none, is_heard: false) }
  tab.reload()
  expect sewn(tab).sum() == 2
}

test "a coat that an earlier version saved is carried on, and doesn't come back once it's changed" {
  tab = open_tab("/")
  earlier = json.encode(progress_with([:left_cuff, :collar]))
  tab.store(:local, coat_key, earlier)
  tab.reload()
  expect tab.texts(css(".score")) == ["2 of 10 panels sewn · 2 stars"]
  start_over_and_agree(tab)
  tab.reload()
  expect tab.texts(css(".score")) == ["1 of 10 panels sewn · 1 star"]
  expect tab.stored(:local, coat_key) == earlier
}

test "a panel that took hints is counted as sewn, but earns no star" {
  tab = open_with_finished([:right_cuff])
  expect tab.texts(css(".score")) == ["1 of 10 panels sewn · 1 star"]
  finish_by_hints(tab)
  expect tab.texts(css(".score")) == ["2 of 10 panels sewn · 1 star"]
    and tab.count(css(".star")) == 1
  expect tab.is_visible("Left cuff, sewn") and tab.is_visible("Right cuff, starred")
  tab.click("Next panel")
  expect heading(tab) == "Collar"
}

test "two tabs sew by turns, and neither loses or undoes the other's work" {
  (first, second) = (open_tab("/"), open_tab("/"))
  first.click("Hint")
  second.click("Hint")
  expect sewn(first).sum() == 2 and first.is_disabled("Undo")
  second.click("Collar")
  second.click("Hint")
  first.click("Hint")
  expect sewn(first).sum() == 3 and sewn(second).sum() == 1
  expect second.count(css(".piece .silk")) == 4
}

test "Undo and Redo outlast what another tab does on another panel" {
  (first, second) = (open_tab("/"), open_tab("/"))
  for button in ["Hint", "Hint", "Undo"] { first.click(button) }
  for button in ["Collar", "Hint"] { second.click(button) }
  expect first.is_enabled("Undo") and first.is_enabled("Redo")
  first.click("Redo")
  expect sewn(first).sum() == 2 and sewn(second).sum() == 1
}

test "the game goes on when what's saved is nonsense, or nothing can be saved" {
  tab = open_tab("/")
  reload_with(tab, coat: "moths")
  tab.set_storage_full(true)
  tab.click("Hint")
  tab.click("Hint")
  expect sewn(tab).sum() == 2
}

test "an impossible count in a save isn't shown, earns no star and loses no sewing" {
  (dead_ends, hints, shown) =
    each((-1, -3, "1 dead end · 1 hint"), (0, 1 << 40, "0 dead ends · 1 hint"))
  var saved = progress_with([:collar])
  saved.works[:left_cuff] = saved_work(solution(:left_cuff), dead_ends: dead_ends, hints: hints)
  tab = open_with(saved)
  expect tally(tab) == shown and verdict(tab)[0] == "Finished!"
  expect tab.texts(css(".score")) == ["2 of 10 panels sewn · 1 star"]
}

test "a flaw in one part of a save loses only that part, and the next move keeps the rest" {
  (sound, flawed, score) = each(
    (`"row":12,"column":8`, `"row":12,"column":9`, "2 of 10 panels sewn · 2 stars"),
    (`"hints":0`, `"hints":99999999999999999999`, "3 of 10 panels sewn · 0 stars"),
    (`"waist"`, `"hat"`, "2 of 10 panels sewn · 2 stars"),
  )
  text = json.encode(progress_with([:left_cuff, :collar, :waist]))
  tab = open_tab("/")
  reload_with(tab, coat: text.replace(sound, flawed))
  expect tab.texts(css(".score")) == [score]
  for button in ["Left tail", "Hint"] { tab.click(button) }
  tab.reload()
  expect tab.texts(css(".score")) == [score]
}

test "a hint can't bring a saved count round to none, or overflow it" {
  (hints, shown) = each((-1, "2 hints"), (Int(Count.max_value()), "4,294,967,295 hints"))
  tab = open_at(:left_cuff, saved_work(solution(:left_cuff)[1..], hints: hints))
  tab.click("Hint")
  expect tally(tab) == "0 dead ends · {shown}" and verdict(tab)[0] == "Finished!"
}

test "a tab that hasn't yet heard of another's move doesn't erase its diamonds or its counts" {
  (button, sewn_after, shown) =
    each(("Hint", 6, "2 dead ends · 4 hints"), ("Undo", 5, "2 dead ends · 3 hints"))
  tab = open_tab("/")
  tab.click("Hint")
  save_cuff_unheard(tab, saved_work(solution(:left_cuff)[..5], dead_ends: 2, hints: 3))
  tab.click(button)
  expect sewn(tab).sum() == sewn_after and tally(tab) == shown
  tab.reload()
  expect sewn(tab).sum() == sewn_after and tally(tab) == shown
}
