// The whole coat as it stands, from which the player picks a piece to sew.
import ../game
import ../rules/pieces { Piece, whole_coat }
import ../rules/progress { Work }
import ../shapes/frame { Frame }
import ../shapes/plane
import ./cloth { Silk, Trimmings }

const star_shape = "0,-36 10,-13 34,-11 16,5 21,29 0,17 -21,29 -16,5 -34,-11 -10,-13"

pub view Wardrobe() {
  live frame = Frame.showing(whole_coat.extent())
  live stars = game.finished.count(piece => game.coat.work(piece).is_flawless())

  <nav class="wardrobe" aria-label="The coat">
    <svg viewBox={@frame.view_box()} role="group" aria-label="Panels">
      for piece in Piece.all { <CoatPiece piece={piece} work={game.coat.work(piece)}/> }
      if not game.shows_whole_coat {
        <path class="chosen" d={plane.outline(game.cut.extent())}/>
      }
    </svg>
    <p class="score">
      "{game.finished.size} of {Piece.all.size} panels sewn · {@stars.with_noun("star", "stars")}"
    </p>
    <p>"Pick any panel. Finish it with no dead end and no hint, and it earns a star."</p>
  </nav>
}

view CoatPiece(piece: Piece, work: Work) {
  live cut = piece.cut()
  live extent = @cut.extent()
  live panel = work.panel(piece)
  live is_finished = @panel.is_finished()
  live standing = if not @is_finished {
    ""
  } else if work.is_flawless() {
    ", starred"
  } else {
    ", sewn"
  }

  fn choose() {
    game.open(piece)
    Window.scroll_into_view("bench")
  }

  <g
    class="piece"
    role="button"
    tabindex="0"
    aria-label="{piece.title}{@standing}"
    aria-current={piece == game.piece and not game.shows_whole_coat}
    on.click={choose()}
    on.keydown.enter={choose()}
    on.keydown.space.prevent={choose()}
  >
    <path class="lining" d={plane.area(@extent)}/>
    <Trimmings cut={@cut}/>
    for diamond in @panel.diamonds key diamond { <Silk diamond={diamond}/> }
    <path class="seam" d={plane.outline(@extent)}/>
    <g class="tag" transform="translate({plane.mean(@extent.map(plane.center)).svg()})">
      if not @is_finished {
        <circle r="36"/>
        <text>"{Int(piece) + 1}"</text>
      } else if work.is_flawless() {
        <polygon class="star" points={star_shape}/>
      }
    </g>
  </g>
}
