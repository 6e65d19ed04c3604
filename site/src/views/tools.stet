// The heading of the bench, with the panel's tally and the buttons that act on it.
import icons { Icon }
import widgets/dialog
import ../game
import ../rules/work { Work }
import ./board

pub view Heading(title: Str, dead_ends: Int, hints: Int) {
  <hgroup>
    <h2>{title}</h2>
    <p class="tally">
      "{dead_ends.with_noun("dead end", "dead ends")} · {hints.with_noun("hint", "hints")}"
    </p>
  </hgroup>
}

pub view Tools() {
  <header>
    <Heading title={game.title} dead_ends={game.work.dead_ends()} hints={game.work.hints()}/>
    <div class="tools">
      <button class="ghost" disabled={not game.can_undo} on.click={game.play(:undo)}>
        <Icon name={icons.undo_2}/>"Undo"
      </button>
      <button class="ghost" disabled={not game.can_redo} on.click={game.play(:redo)}>
        <Icon name={icons.redo_2}/>"Redo"
      </button>
      <button class="ghost" disabled={game.is_finished} on.click={game.play(:hint)}>
        <Icon name={icons.lightbulb}/>"Hint"
      </button>
      <button class="ghost" disabled={game.work == Work()} on.click={await start_over()}>
        <Icon name={icons.scissors}/>"Start over"
      </button>
    </div>
  </header>
}

fn start_over() {
  is_sure = await dialog.confirm(
    "Start this panel over?",
    detail: "Its diamonds are unpicked for good, and its dead ends and hints are forgotten.",
    accept: "Unpick it all",
    is_destructive: true,
  )

  board.uncover()
  if is_sure { game.start_over() }
}
