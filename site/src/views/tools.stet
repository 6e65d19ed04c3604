// The buttons above the cloth, which act on the open panel.
import icons { Icon }
import ../game
import ../rules/work { Work }
import ./heading { Heading }
import ./presses
import ./questions { PinsQuestion, ask_to_start_over }
import ./sharing { CopyLinkButton }

pub view Tools() {
  <header class.remnant={game.open_panel is :remnant(_)}>
    <Heading title={game.title} dead_ends={game.work.dead_ends()} hints={game.work.hints()}/>
    <div class="tools">
      <button
        class="ghost"
        disabled={not game.can_undo}
        on.click={if presses.counts_on_tool(event) { game.play(:undo) }}
      >
        <Icon name={icons.undo_2}/>"Undo"
      </button>
      <button
        class="ghost"
        disabled={not game.can_redo}
        on.click={if presses.counts_on_tool(event) { game.play(:redo) }}
      >
        <Icon name={icons.redo_2}/>"Redo"
      </button>
      <button
        class="ghost"
        disabled={game.is_finished}
        on.click={if presses.counts_on_tool(event) { game.request_hint() }}
      >
        <Icon name={icons.lightbulb}/>"Hint"
      </button>
      <button class="ghost" aria-pressed={game.is_pinning} on.click={game.toggle_pinning()}>
        <Icon name={icons.pin}/>"Pins"
      </button>
      <button
        class="ghost"
        disabled={game.work == Work()}
        on.click={if presses.counts_on_tool(event) { await ask_to_start_over() }}
      >
        <Icon name={icons.scissors}/>"Start over"
      </button>
      if game.open_panel is :remnant(shared) { <CopyLinkButton class="ghost" remnant={shared}/> }
    </div>
  </header>
  <PinsQuestion/>
}
