// Every dialog opens and closes through here, so that none can forget to tell presses.stet.
import widgets/dialog
import ./presses

// Whether a dialog is open.
pub helper popup() {
  pub var is_open = false

  pub fn open() { @is_open = true }

  pub fn close() {
    @is_open = false
    presses.note_dialog_closed()
  }
}

// Draw this while `state` is open. Escape and a click outside both close it.
pub view Modal(state: popup, children: view(), ...dialog.Dialog) {
  <dialog.Dialog on.close={state.close()} ...>children()</dialog.Dialog>
}

// Asks before something is lost, and returns true on a yes.
pub fn confirm_loss(question: Str, detail: Str, accept: Str, decline: Str? = none) -> Bool {
  is_agreed = await dialog.confirm(
    question,
    detail: detail,
    accept: accept,
    decline: decline,
    is_destructive: true,
  )

  presses.note_dialog_closed()
  is_agreed
}
