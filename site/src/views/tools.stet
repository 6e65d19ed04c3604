// The heading of the bench, with the panel's tally and the buttons that act on it.
import browser
import icons { Icon }
import widgets/toasts
import ../address
import ../game
import ../rules/remnant { Remnant }
import ../rules/work { Work }
import ./dialogs
import ./presses
import ./sharing { LinkToCopy }

pub view Heading(title: Str, dead_ends: Int, hints: Int) {
  <hgroup>
    <h2>{title}</h2>
    <p class="tally">
      "{dead_ends.with_noun("dead end", "dead ends")} · {hints.with_noun("hint", "hints")}"
    </p>
  </hgroup>
}

pub view Tools() {
  var uncopied_link = ""

  live link_dialog = dialogs.popup()

  fn copy_link(shared: Remnant) {
    link = "{window.origin}{address.of(shared)}"
    if await Clipboard.write(link) { return toasts.show("Link copied.") }
    @uncopied_link = link
    @link_dialog.open()
  }

  task ask_for_pins {
    run while not game.pins_asked_for.is_empty()
    restart on game.pins_asked_for

    count = game.pins_asked_for.size
    pins = count.with_noun("pin", "pins")
    advice = if count > 1 { " You may lose fewer by choosing for yourself." } else { "" }
    is_willing = await dialogs.confirm_loss(
      "Take out {pins} for a hint?",
      detail: "Your pinned diamonds make a dead end by themselves. The hint keeps each one that it can, oldest first, and would unpin and unpick {count} of them.{advice}",
      accept: "Take out {pins}",
      decline: "Keep my pins",
    )

    game.answer_for_pins(is_willing)
  }

  <header class.remnant={game.open_panel is :remnant(_)}>
    <Heading title={game.title} dead_ends={game.work.dead_ends()} hints={game.work.hints()}/>
    <div class="tools">
      <button
        class="ghost"
        disabled={not game.can_undo}
        on.click={if presses.counts_on_tool(event) { game.play(:undo) }}
      >
        <Icon name={icons.undo_2}/>"Undo"
      </button>
      <button
        class="ghost"
        disabled={not game.can_redo}
        on.click={if presses.counts_on_tool(event) { game.play(:redo) }}
      >
        <Icon name={icons.redo_2}/>"Redo"
      </button>
      <button
        class="ghost"
        disabled={game.is_finished}
        on.click={if presses.counts_on_tool(event) { game.request_hint() }}
      >
        <Icon name={icons.lightbulb}/>"Hint"
      </button>
      <button class="ghost" aria-pressed={game.is_pinning} on.click={game.toggle_pinning()}>
        <Icon name={icons.pin}/>"Pins"
      </button>
      <button
        class="ghost"
        disabled={game.work == Work()}
        on.click={if presses.counts_on_tool(event) { await start_over() }}
      >
        <Icon name={icons.scissors}/>"Start over"
      </button>
      if game.open_panel is :remnant(shared) {
        <button class="ghost" on.click={await copy_link(shared)}>
          <Icon name={icons.link}/>"Copy link"
        </button>
      }
    </div>
  </header>
  if @link_dialog.is_open { <LinkToCopy link={@uncopied_link} state={@link_dialog}/> }
}

fn start_over() {
  is_sure = await dialogs.confirm_loss(
    "Start this panel over?",
    detail: "Its diamonds are unpicked for good, and its dead ends and hints are forgotten.",
    accept: "Unpick it all",
  )

  if is_sure { game.start_over() }
}
