import ../rules/outlook { survey }
import ../rules/pieces { Piece, whole_coat }
import ../rules/remnant { Grade, Remnant }
import ../rules/stock { pattern_of }
import ../shapes/plane

fn sample_of(cut: Cut) -> (Panel, List<Vertex>) {
  :open(sewn) = survey(Panel(cut.cloth)) else panic("the cut can't be finished")
  surface = stack(covering(cut, sewn)).filter(face => face.fabric != :footing)
  (Panel.sewn(cut.cloth, sewn), Set.of(surface.flat_map(face => face.vertices())).keys())
}

test "the proof that no finish tears applies to each piece, and to the whole coat" {
  for cut in Piece.all.map(piece => piece.cut()) + [whole_coat] {
    (sample, vertices) = sample_of(cut)
    claim is_witness(cut, sample, vertices)
  }
}

test "the proof that no finish tears applies to every remnant" {
  cut = pattern_of(Remnant { grade: each(Grade.easy, :medium, :hard), number: each(1..1000) }).cut
  (sample, vertices) = sample_of(cut)
  claim is_witness(cut, sample, vertices)
}

test "the proof that no finish tears leaves out an endless staircase round a triangular hole" {
  cut = Cut.from_chart(0, 0, "  ^v^\n ^v v^\n v^v^v")
  (sample, vertices) = sample_of(cut)
  expect vertices.size > Set.of(cut.extent().flat_map(plane.corners)).size
  claim not is_witness(cut, sample, vertices)
}
