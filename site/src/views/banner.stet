// The strip under the stage, which says how things stand. `children` are its buttons.
pub view Banner(title: Str, detail: Str, is_alarm: Bool = false, children: view()) {
  <section class="verdict" class.alarm={is_alarm}>
    <div role="status">
      <h3>{title}</h3>
      <p>{detail}</p>
    </div>
    children()
  </section>
}
