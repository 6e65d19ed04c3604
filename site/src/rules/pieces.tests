import ./outlook { survey }
import ./panel { Panel }

test "every piece can be finished" {
  for piece in Piece.all { expect survey(Panel(piece.cut().cloth)) is :open(_) }
}

test "no cloth, patch or button lies on another, anywhere in the coat" {
  triangles = Piece.all.flat_map(piece => piece.cut().extent())
  expect Set.of(triangles).size == triangles.size
}
