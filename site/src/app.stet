import ./rules/pieces { Piece }
import ./views/board { Board }
import ./views/cloth { Textures }

view Page() {
  <div class="workshop dark">
    <Textures/>
    <header class="masthead">
      <h1>"The Harlequin’s Coat"</h1>
      <p>"Ten ragged panels, three ways to lay a diamond, and not one triangle to spare."</p>
    </header>
    <main class="bench">
      <header><h2>{Piece.left_cuff.title}</h2></header>
      <div class="stage"><Board cut={Piece.left_cuff.cut()}/></div>
    </main>
  </div>
}
