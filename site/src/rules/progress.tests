import ./samples { diamond }

test "saved diamonds that overlap or miss the cloth are dropped" {
  good = diamond(12, 8, :left)
  work = Work { diamonds: [diamond(0, 0, :right), good, diamond(12, 8, :upright), good] }
  expect work.panel(:left_cuff).diamonds == [good]
}

test "the next piece skips those that are finished, and goes round" {
  expect next_piece(:right_cuff, [:right_cuff, :collar]) == some(:left_front)
  expect next_piece(:right_tail, [:left_cuff, :right_tail]) == some(:right_cuff)
  expect next_piece(:waist, Piece.all) is none
}

test "either a dead end or a hint costs the star" {
  expect Work {}.is_flawless()
  expect not Work { dead_ends: 1 }.is_flawless() and not Work { hints: 1 }.is_flawless()
}
