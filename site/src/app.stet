import icons { Icon }
import widgets/dialog
import widgets/shortcuts
import widgets/toasts
import ./address
import ./commands
import ./game
import ./views/basket { Basket }
import ./views/board { Board }
import ./views/chooser { Chooser }
import ./views/cloth { Textures }
import ./views/dialogs
import ./views/finale { Finale }
import ./views/help { Help }
import ./views/questions
import ./views/stage { Stage }
import ./views/tools { Tools }
import ./views/verdict { Verdict }
import ./views/wardrobe { Wardrobe }

// Nothing is saved except by a move, by the Start over button or by opening a panel.
claim never uses Storage.set except [game.keep, game.keep_last_opened]
claim never uses game.keep except [game.make, game.start_over]
claim never uses game.make except [game.play, game.request_hint]
claim never uses game.start_over except [questions.ask_to_start_over]

// Starting over can't be undone, so the player has always agreed to it.
claim before game.start_over() { dialog.confirm returned true }

// No dialog goes round dialogs.stet, which keeps a double press off the cloth behind it.
claim never uses dialog.confirm except [dialogs.confirm_loss]
claim never uses dialog.Dialog except [dialogs.Modal]

view Page() {
  var keys = shortcuts.Listener()

  live help = dialogs.popup()

  <div
    class="workshop dark"
    on.keydown={
      if @keys.press(event, commands.all) is some(chosen) { commands.run(chosen, event.repeat) }
    }
  >
    <Textures/>
    <header class="masthead">
      <h1>"The Harlequin’s Coat"</h1>
      <p>"Ten ragged panels, three ways to lay a diamond, and not one triangle to spare."</p>
      <button aria-label="How to play" on.click={@help.open()}>
        <Icon name={icons.book_open}/><span>"How to play"</span>
      </button>
    </header>
    <main id="bench" class="bench">
      if address.is_wrong {
        <p class="no-such" role="alert">"There’s no such remnant, so here’s the coat."</p>
      }
      if game.shows_whole_coat {
        <Finale/>
      } else {
        // The key withdraws a question about one panel when Back brings up another.
        <Tools key={game.title}/>
        <Stage key={game.title} covering={game.covering} is_tilted={game.is_tilted}><Board/></Stage>
        <Verdict/>
      }
    </main>
    <Wardrobe/>
    if not game.shows_whole_coat { <Basket/> }
    if @help.is_open { <Help state={@help}/> }
    if chooser.box.is_open { <Chooser/> }
    <dialog.ConfirmDialog/>
    <toasts.ToastList/>
  </div>
}
