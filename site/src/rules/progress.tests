test "the next piece skips those that are finished, and goes round" {
  expect next_piece(:right_cuff, [:right_cuff, :collar]) == some(:left_front)
  expect next_piece(:right_tail, [:left_cuff, :right_tail]) == some(:right_cuff)
  expect next_piece(:waist, Piece.all) is none
}
