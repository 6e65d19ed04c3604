import ./samples { diamond, saved_work }

test "saved diamonds that overlap or miss the cloth are dropped" {
  good = diamond(12, 8, :left)
  work = saved_work([diamond(0, 0, :right), good, diamond(12, 8, :upright), good])
  expect work.panel(:left_cuff).diamonds == [good]
}

test "either a dead end or a hint costs the star" {
  expect Work().is_flawless()
  expect not saved_work([], dead_ends: 1).is_flawless()
    and not saved_work([], hints: 1).is_flawless()
}
