// The whole coat as it stands, from which the player picks a piece to sew.
import ../game
import ../rules/cut { Cut }
import ../rules/pieces { Piece, whole_coat }
import ../rules/work { Work }
import ../shapes/frame { Frame }
import ../shapes/plane { Point }
import ./chooser { RemnantsButton }
import ./cloth { Silk, Trimmings }
import ./presses

const star_shape = "0,-36 10,-13 34,-11 16,5 21,29 0,17 -21,29 -16,5 -34,-11 -10,-13"

pub view Wardrobe() {
  live frame = Frame.showing(whole_coat.extent())
  live stars = game.finished.count(piece => game.coat.work(piece).is_flawless())

  <nav class="wardrobe" aria-label="The coat">
    <svg viewBox={@frame.view_box()} role="group" aria-label="Panels">
      for piece in Piece.all { <CoatPiece piece={piece} work={game.coat.work(piece)}/> }
      if game.shown_piece is not none {
        <path class="chosen" d={plane.outline(game.cut.extent())}/>
      }
    </svg>
    <p class="score">
      "{game.finished.size} of {Piece.all.size} panels sewn · {@stars.with_noun("star", "stars")}"
    </p>
    <p>"Pick any panel. Finish it with no dead end and no hint, and it earns a star."</p>
    <RemnantsButton/>
  </nav>
}

view CoatPiece(piece: Piece, work: Work) {
  live cut = piece.cut()
  live extent = @cut.extent()
  live lining = plane.area(@extent)
  live seam = plane.outline(@extent)
  live tag = tag_place(@cut)
  live panel = work.panel(piece.pattern())
  live is_finished = @panel.is_finished()
  live standing = if not @is_finished {
    ""
  } else if work.is_flawless() {
    ", starred"
  } else {
    ", sewn"
  }

  fn choose() {
    game.open(:piece(piece))
    Window.scroll_into_view("bench")
  }

  fn press(event: PointerEvent) {
    presses.note_pick(event)
    choose()
  }

  <g
    class="piece"
    role="button"
    tabindex="0"
    aria-label="{piece.title}{@standing}"
    aria-current={piece == game.shown_piece}
    on.click={press(event)}
    on.keydown.enter={choose()}
    on.keydown.space.prevent={choose()}
  >
    <path class="lining" d={@lining}/>
    <Trimmings cut={@cut}/>
    for diamond in @panel.diamonds key diamond { <Silk diamond={diamond}/> }
    <path class="seam" d={@seam}/>
    <g class="tag" transform="translate({@tag.svg()})">
      if not @is_finished {
        <circle r="36"/>
        <text>"{Int(piece) + 1}"</text>
      } else if work.is_flawless() {
        <polygon class="star" points={star_shape}/>
      }
    </g>
  </g>
}

// A tag goes as near the middle of its piece as it can without hiding a button.
fn tag_place(cut: Cut) -> Point {
  places = cut.extent().map(plane.center)
  buttons = cut.buttons.map(button => plane.points(button.below)[0])
  clear =
    places.filter(place => buttons.all(button => button.distance_to(place) > 2.0 * plane.side))
  middle = plane.mean(places)
  clear.min_by(place => place.distance_to(middle)) else middle
}
