import widgets/dialog
import ./game
import ./views/basket { Basket }
import ./views/board { Board }
import ./views/cloth { Textures }
import ./views/finale { Finale }
import ./views/stage { Stage }
import ./views/tools { Tools }
import ./views/verdict { Verdict }
import ./views/wardrobe { Wardrobe }

view Page() {
  <div class="workshop dark">
    <Textures/>
    <header class="masthead">
      <h1>"The Harlequin’s Coat"</h1>
      <p>"Ten ragged panels, three ways to lay a diamond, and not one triangle to spare."</p>
    </header>
    <main id="bench" class="bench">
      if game.shows_whole_coat {
        <Finale/>
      } else {
        <Tools/>
        <Stage key={game.piece} covering={game.covering} is_tilted={game.is_tilted}><Board/></Stage>
        <Verdict/>
      }
    </main>
    <Wardrobe/>
    if not game.shows_whole_coat { <Basket/> }
    <dialog.ConfirmDialog/>
  </div>
}
