// Shows a link that the browser wouldn't copy.
import widgets/dialog

pub view LinkToCopy(link: Str, on.close) {
  <dialog.Dialog aria-label="The link to this remnant" on.close={on.close()}>
    <form on.submit={on.close()}>
      <label>
        "This browser wouldn’t copy the link, so here it is."
        <textarea readonly autofocus value={link}></textarea>
      </label>
      <footer><button class="primary">"Done"</button></footer>
    </form>
  </dialog.Dialog>
}
