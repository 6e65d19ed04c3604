.box { width: 36rem; max-width: calc(100vw - 1.5rem) }
header { display: flex; align-items: center; justify-content: space-between; gap: 0 0.5rem }
h2 { margin: 0; font: 400 1.6rem var(--font-heading) }
h3 { margin: 0; font: 400 1.15rem var(--font-heading) }
p { margin: 0; font-size: 0.875rem; color: var(--chalk) }
small { color: var(--chalk) }

form { display: grid; gap: 0.6rem; margin: 1rem 0 0.5rem }
fieldset { display: grid; grid-template-columns: repeat(3, 1fr); gap: 0.5rem; margin: 0; padding: 0; border: 0 }
fieldset label { display: grid; grid-template-columns: auto 1fr; align-content: start; align-items: center; gap: 0.2rem 0.5rem; width: auto; padding: 0.6rem; border: 1px dashed #6a4a80; border-radius: 0.6rem; cursor: pointer }
fieldset label:has(:checked) { border: 1px solid var(--gold); background: #3a2349 }
fieldset b { grid-area: 1 / 2 }
fieldset small { grid-column: 1 / -1 }

.pick { display: flex; align-items: end; gap: 0.5rem }
.pick label { flex: 1; min-width: 0 }
.pick input { width: 100%; min-width: 0 }
#refusal { display: block; min-height: 1.5em; color: #ffa39e }

.shelf { margin: 0; padding: 0.6rem 0; border-top: 1px dashed #5a4368 }
.shelf header { flex-wrap: wrap }
ul { display: grid; grid-template-columns: repeat(auto-fill, minmax(6.5rem, 1fr)); gap: 0.4rem; margin: 0.3rem 0 0; padding: 0; list-style: none }
li { margin: 0 }
li button { flex-direction: column; gap: 0; width: 100%; height: auto; padding: 0.35rem 0; border-color: #6a4a80; background: #3a2349 }
.finished small { color: #7fdcc0 }
.starred small { color: var(--gold) }

@media (max-width: 30rem) {
  h2 { font-size: 1.3rem }
  fieldset { grid-template-columns: 1fr }
}
