// Faces that lie in one plane move together, so a picture need only move a few sheets of them for
// each frame of a tilt.
import ../rules/grid { Lean }
import ./landscape { Face }

// `across` and `along` count squares from the sheet's anchor, in the directions of its two edges.
pub data Square { face: Face, across: Int, along: Int }
pub data Sheet { anchor: Face, squares: List<Square> = [] }

// Footing can hide other footing, so each face of it keeps its order, on a sheet of its own.
pub fn sheets_of(faces: [Face]) -> List<Sheet> {
  var footing = List<Sheet>(), planes = Map<(Lean, Int), Sheet>()
  for face in faces {
    if face.fabric == :footing {
      footing.push(Sheet { anchor: face, squares: [Square { face, across: 0, along: 0 }] })
      continue
    }

    (outward, first, second) = landscape.axes(face.lean)
    edit sheet = planes.get_or_insert((face.lean, face.cube.dot(outward)), Sheet { anchor: face })
    offset = sheet.anchor.cube.minus(face.cube)
    sheet.squares.push(Square { face, across: offset.dot(first), along: offset.dot(second) })
  }

  footing + planes.values()
}
