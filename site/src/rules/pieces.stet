// The ten pieces of the coat. They lie side by side on one grid, so they join without a gap.
import json { Json }
import ./cut { Cut }

// They're in order, from the most forgiving to the least.
pub table Piece | title: Str {
  left_cuff     | "Left cuff"
  right_cuff    | "Right cuff"
  collar        | "Collar"
  left_front    | "Left front"
  right_front   | "Right front"
  waist         | "Waist"
  right_sleeve  | "Right sleeve"
  left_sleeve   | "Left sleeve"
  left_tail     | "Left tail"
  right_tail    | "Right tail"
}

Piece is Json

pub fn Piece.cut(self) -> Cut {
  match self {
    :left_cuff => left_cuff
    :right_cuff => right_cuff
    :collar => collar
    :left_front => left_front
    :right_front => right_front
    :waist => waist
    :right_sleeve => right_sleeve
    :left_sleeve => left_sleeve
    :left_tail => left_tail
    :right_tail => right_tail
  }
}

pub const whole_coat = Cut.joined(Piece.all.map(piece => piece.cut()))

const left_cuff = Cut.from_chart(12, 5, """
    v^
    ^v^v^
   ^vRR^v^v^
  ^v^v^vooov^
  v^v^v^oOo^v^v
     v^v^v^v^v
        v^v
  """)

const right_cuff = Cut.from_chart(12, 59, """
       ^v^v^
    ^ ^vRR^v^v
  v^v^v^v^v^v^
  ^v^vooov^v^v^
  v^v^oOo^v^v^v
  ^v^v^v^v^v
    v v^v
  """)

const collar = Cut.from_chart(0, 26, """
      ^v^v^       ^v^v^
     ^vRR^v      ^v^v^v
  ^v^v^v^v^v^   ^v^v^v^v^v^
    v^v^v^v^v^v^v^LLv^v^v
       v^v^v^v^v^v^v^v
        v^v^v^v^v^v^
           v^v^v^v
              v
  """)

const left_front = Cut.from_chart(3, 26, """
  v^
  ^v^v^
  v^LLv^
  ^v^v^v^v^
  v^v^v^v^v^v^
  ^v^v^v^v^LLv^
  v^v^v^v^v^v^v
  ^v^v^vooov^v^
  v^v^v^oOo^v^v
   v^v^v^v^v^v
    v^v^v^v^v^
           v
  """)

const right_front = Cut.from_chart(3, 38, """
             ^v^
          ^v^v^
        v^v^v^v
      ^v^v^LLv^
   ^v^v^v^v^v^v
   v^v^LLv^v^v^
   ^v^v^v^v^v^v
   v^vooov^LLv^
   ^v^oOo^v^v^v
  ^v^v^v^v^v^
  v^v^v^v^v^v
     v   v
  """)

const waist = Cut.from_chart(14, 26, """
    ^v^v^v^ ^v^v^ ^v^ ^v
    v^v^v^v^v^v^v^v^vRR^v
    ^v^vooov^v^v^vooov^v^
   ^v^v^oOo^v^LLv^oOo^v^v^
  ^v^v^v^v^v^v^v^v^v^v^v^v
    v  ^v v^v^v^v^v^v^v
           v     v
  """)

const right_sleeve = Cut.from_chart(2, 51, """
   ^
   v^v^
  v^v^v^v
  ^v^v^v^v^
  v^vRR^v^v^
  ^v^v^v^v^v^
  v^LLv^v^v^v
  ^v^v^LLv^v^v^
  v^v^v^v^v^vUv^
    ^v^v^v^v^U^v^
      v^v^v^v^v
       v^v^v v
        v^
  """)

const left_sleeve = Cut.from_chart(3, 9, """
              ^v^v^
             ^v^v^v
          ^v^v^vUv^
         ^v^v^v^U^v
        ^v^vUv^v^v^
        v^v^U^v^v^v
       v^v^v^v^v^v^
     ^v^v^vRR^v^v
    ^vRR^v^v^v^v
  v^v^v^v^v^v^
     v^v^LLv^v
        v^v^
         v^v
  """)

const left_tail = Cut.from_chart(19, 17, """
          ^v^ ^v  ^
        v^v^v^v^v^v^ ^v
       v^LLv^v^v^v^v^v^
       ^v^v^v^v^vooov^v^
      ^v^v^v^v^v^oOo^v^v
    v^v^LLv^v^LLv^v^v^v^
    ^v^v^v^v^v^v^v^v^v^v
   ^v^vUv^v^v^v^v^v^v^
  ^v^v^U^v^vUv^v^v^v^v
    v^v^v^v^U^v^v^v^v
       v   v v^v^v
  """)

const right_tail = Cut.from_chart(18, 38, """
              ^
           ^v^v
  ^v^ ^v^v^v^vUv^
  v^v^v^v^v^v^U^v^
   v^vooov^v^v^v^v
   ^v^oOo^v^vRR^v^v^
   v^v^v^v^v^v^v^v^v
   ^v^LLv^v^v^vRR^v^v^
   v^v^v^LLvUv^v^v^v^v^
   ^vRR^v^v^U^v^v^v^v^v
    ^v^v^v^v^v^v^v^v^
      v v^v^v v     v
  """)
