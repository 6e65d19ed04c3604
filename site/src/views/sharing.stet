// Shows a link that the browser wouldn't copy.
import ./dialogs { Modal, popup }

pub view LinkToCopy(link: Str, state: popup) {
  <Modal aria-label="The link to this remnant" state={state}>
    <form on.submit={state.close()}>
      <label>
        "This browser wouldn’t copy the link, so here it is."
        <textarea readonly autofocus value={link}></textarea>
      </label>
      <footer><button class="primary">"Done"</button></footer>
    </form>
  </Modal>
}
