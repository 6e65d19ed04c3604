// What the page asks before the player loses some work.
import ../game
import ./dialogs

pub fn ask_to_start_over() {
  is_sure = await dialogs.confirm_loss(
    "Start this panel over?",
    detail: "Its diamonds are unpicked for good, and its dead ends and hints are forgotten.",
    accept: "Unpick it all",
  )

  if is_sure { game.start_over() }
}

// While this is drawn, it asks whenever a hint would take out a pin.
pub view PinsQuestion() {
  task ask {
    run while not game.pins_asked_for.is_empty()
    restart on game.pins_asked_for

    count = game.pins_asked_for.size
    pins = count.with_noun("pin", "pins")
    advice = if count > 1 { " You may lose fewer by choosing for yourself." } else { "" }
    is_willing = await dialogs.confirm_loss(
      "Take out {pins} for a hint?",
      detail: "Your pinned diamonds make a dead end by themselves. The hint keeps each one that it can, oldest first, and would unpin and unpick {count} of them.{advice}",
      accept: "Take out {pins}",
      decline: "Keep my pins",
    )

    game.answer_for_pins(is_willing)
  }
}
