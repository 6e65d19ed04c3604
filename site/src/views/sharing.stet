// Shares a remnant by copying its link, or by showing the link if the browser won't copy it.
import browser
import icons { Icon }
import widgets/toasts
import ../address
import ../rules/remnant { Remnant }
import ./dialogs { Modal }

pub view CopyLinkButton(remnant: Remnant, ...button) {
  var link = ""

  live fallback = dialogs.popup()

  fn copy_link() {
    @link = "{window.origin}{address.of(remnant)}"
    if await Clipboard.write(@link) { toasts.show("Link copied.") } else { @fallback.open() }
  }

  <button on.click={await copy_link()} ...><Icon name={icons.link}/>"Copy link"</button>
  if @fallback.is_open {
    <Modal aria-label="The link to this remnant" state={@fallback}>
      <form on.submit={@fallback.close()}>
        <label>
          "This browser wouldn’t copy the link, so here it is."
          <textarea readonly autofocus value={@link}></textarea>
        </label>
        <footer><button class="primary">"Done"</button></footer>
      </form>
    </Modal>
  }
}
