// The ten pieces of the coat. They lie side by side on one grid, so they join without a gap.
import json { Json }
import ./cut { Cut }
import ./panel { Panel, can_finish }
import ./pattern { Pattern }

// They're in order, from the most forgiving to the least.
pub table Piece | title: Str {
  left_cuff     | "Left cuff"
  right_cuff    | "Right cuff"
  collar        | "Collar"
  left_front    | "Left front"
  right_front   | "Right front"
  waist         | "Waist"
  right_sleeve  | "Right sleeve"
  left_sleeve   | "Left sleeve"
  left_tail     | "Left tail"
  right_tail    | "Right tail"
}

Piece is Json

pub fn Piece.cut(self) -> Cut {
  claim can_finish(Panel(result.cloth))

  @pattern().cut
}

pub fn Piece.pattern(self) -> Pattern {
  match self {
    :left_cuff => left_cuff
    :right_cuff => right_cuff
    :collar => collar
    :left_front => left_front
    :right_front => right_front
    :waist => waist
    :right_sleeve => right_sleeve
    :left_sleeve => left_sleeve
    :left_tail => left_tail
    :right_tail => right_tail
  }
}

pub const whole_coat = Cut.joined(Piece.all.map(piece => piece.cut()))

const left_cuff = Pattern(12, 5, """
    v^
    ^v^v^
   ^vRR^v^v^
  ^v^v^vooov^
  v^v^v^oOo^v^v
     v^v^v^v^v
        v^v
  """)

const right_cuff = Pattern(12, 59, """
       ^v^v^
    ^ ^vRR^v^v
  v^v^v^v^v^v^
  ^v^vooov^v^v^
  v^v^oOo^v^v^v
  ^v^v^v^v^v
    v v^v
  """)

const collar = Pattern(0, 26, """
      ^v^v^       ^v^v^
     ^vRR^v      ^v^v^v
  ^v^v^v^v^v^   ^v^v^v^v^v^
    v^v^v^v^v^v^v^LLv^v^v
       v^v^v^v^v^v^v^v
        v^v^v^v^v^v^
           v^v^v^v
              v
  """)

const left_front = Pattern(3, 26, """
  v^
  ^v^v^
  v^LLv^
  ^v^v^v^v^
  v^v^v^v^v^v^
  ^v^v^v^v^LLv^
  v^v^v^v^v^v^v
  ^v^v^vooov^v^
  v^v^v^oOo^v^v
   v^v^v^v^v^v
    v^v^v^v^v^
           v
  """)

const right_front = Pattern(3, 38, """
             ^v^
          ^v^v^
        v^v^v^v
      ^v^v^LLv^
   ^v^v^v^v^v^v
   v^v^LLv^v^v^
   ^v^v^v^v^v^v
   v^vooov^LLv^
   ^v^oOo^v^v^v
  ^v^v^v^v^v^
  v^v^v^v^v^v
     v   v
  """)

const waist = Pattern(14, 26, """
    ^v^v^v^ ^v^v^ ^v^ ^v
    v^v^v^v^v^v^v^v^vRR^v
    ^v^vooov^v^v^vooov^v^
   ^v^v^oOo^v^LLv^oOo^v^v^
  ^v^v^v^v^v^v^v^v^v^v^v^v
    v  ^v v^v^v^v^v^v^v
           v     v
  """)

const right_sleeve = Pattern(2, 51, """
   ^
   v^v^
  v^v^v^v
  ^v^v^v^v^
  v^vRR^v^v^
  ^v^v^v^v^v^
  v^LLv^v^v^v
  ^v^v^LLv^v^v^
  v^v^v^v^v^vUv^
    ^v^v^v^v^U^v^
      v^v^v^v^v
       v^v^v v
        v^
  """)

const left_sleeve = Pattern(3, 9, """
              ^v^v^
             ^v^v^v
          ^v^v^vUv^
         ^v^v^v^U^v
        ^v^vUv^v^v^
        v^v^U^v^v^v
       v^v^v^v^v^v^
     ^v^v^vRR^v^v
    ^vRR^v^v^v^v
  v^v^v^v^v^v^
     v^v^LLv^v
        v^v^
         v^v
  """)

const left_tail = Pattern(19, 17, """
          ^v^ ^v  ^
        v^v^v^v^v^v^ ^v
       v^LLv^v^v^v^v^v^
       ^v^v^v^v^vooov^v^
      ^v^v^v^v^v^oOo^v^v
    v^v^LLv^v^LLv^v^v^v^
    ^v^v^v^v^v^v^v^v^v^v
   ^v^vUv^v^v^v^v^v^v^
  ^v^v^U^v^vUv^v^v^v^v
    v^v^v^v^U^v^v^v^v
       v   v v^v^v
  """)

const right_tail = Pattern(18, 38, """
              ^
           ^v^v
  ^v^ ^v^v^v^vUv^
  v^v^v^v^v^v^U^v^
   v^vooov^v^v^v^v
   ^v^oOo^v^vRR^v^v^
   v^v^v^v^v^v^v^v^v
   ^v^LLv^v^v^vRR^v^v^
   v^v^v^LLvUv^v^v^v^v^
   ^vRR^v^v^U^v^v^v^v^v
    ^v^v^v^v^v^v^v^v^
      v v^v^v v     v
  """)
