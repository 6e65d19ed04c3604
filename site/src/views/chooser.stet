// The box of remnants, from which the player picks one to sew.
import icons { Icon }
import ../game
import ../rules/remnant { Grade, Remnant, last_number, read_number }
import ./dialogs { Modal }

pub live box = dialogs.popup()

table blurb(grade: Grade) -> Str {
  :easy   => "20–30 diamonds, a trap or a few"
  :medium => "45–55 diamonds, more traps"
  :hard   => "70–85 diamonds, full of traps"
}

pub view RemnantsButton() {
  <button on.click={@box.open()}><Icon name={icons.package_open}/>"Remnants"</button>
}

fn choose(chosen: Remnant) {
  game.open(:remnant(chosen))
  @box.close()
  Window.focus("board")
  Window.scroll_into_view("bench")
}

pub view Chooser() {
  var grade: Grade = game.open_panel.as_remnant()?.grade else :easy
  var typed = ""
  var refusal = ""

  fn open_typed() {
    if read_number(@typed) is some(number) { return choose(Remnant { grade: @grade, number }) }
    @refusal = "Type a whole number from 1 to {last_number}."
  }

  fn surprise() {
    choices = game.remnants.surprises(@grade, game.open_panel.as_remnant())
    if not choices.is_empty() { return choose(choices[Random.below(choices.size)]) }
    @refusal = "No untouched {@grade.name} remnant is left in the box."
  }

  <Modal class="box" aria-label="The box of remnants" state={@box}>
    <header>
      <h2>"The box of remnants"</h2>
      <button on.click={@box.close()}>"Close"</button>
    </header>
    <form on.submit={open_typed()} on.input={@refusal = ""}>
      <fieldset>
        <legend class="sr-only">"Grade"</legend>
        for choice in Grade.all {
          <label>
            <input
              type="radio"
              name="grade"
              aria-label={choice.title}
              aria-describedby="about-{choice.name}"
              checked={@grade == choice}
              autofocus={@grade == choice}
              on.change={@grade = choice}
            />
            <b>{choice.title}</b>
            <small id="about-{choice.name}">{blurb(choice)}</small>
          </label>
        }
      </fieldset>
      <div class="pick">
        <label>
          "Number"
          <input
            inputmode="numeric"
            autocomplete="off"
            placeholder="1–{last_number}"
            aria-describedby="refusal"
            value={edit @typed}
          />
        </label>
        <button class="primary">"Open"</button>
        <button type="button" on.click={surprise()}><Icon name={icons.dices}/>"Surprise me"</button>
      </div>
      <p id="refusal" role="alert">{@refusal}</p>
    </form>
    for shelved in Grade.all { <Shelf grade={shelved}/> }
  </Modal>
}

view Shelf(grade: Grade) {
  live touched = game.remnants.touched(grade)
  live finished = @touched.count(((_, standing)) => standing.is_finished())
  live starred = @touched.count(((_, standing)) => standing == :starred)

  <section class="shelf">
    <header>
      <h3>"{grade.title} remnants"</h3>
      <p class="counts">"{@finished} finished · {@starred} starred"</p>
    </header>
    if @touched.is_empty() { <p>"You haven’t begun one yet."</p> }
    <ul>
      for (listed, standing) in @touched key listed {
        <li>
          <button class={standing.name} on.click={choose(listed)}>
            "{grade.title} {listed.number} " <small>{standing.name}</small>
          </button>
        </li>
      }
    </ul>
  </section>
}
