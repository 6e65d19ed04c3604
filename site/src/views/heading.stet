// The title of what's on the bench, and its tally.
pub view Heading(title: Str, dead_ends: Int, hints: Int) {
  <hgroup>
    <h2>{title}</h2>
    <p class="tally">
      "{dead_ends.with_noun("dead end", "dead ends")} · {hints.with_noun("hint", "hints")}"
    </p>
  </hgroup>
}
