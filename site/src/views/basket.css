.basket { grid-area: basket; margin: 0 1.5rem; padding: 1rem 0 1.5rem; border-top: 1px dashed #5a4368; text-align: center }
ul { display: flex; max-width: 24rem; margin: 0 auto; padding: 0; list-style: none }
li { display: grid; flex: 1; justify-items: center; gap: 0.2rem; margin: 0; font-size: 0.85rem; white-space: nowrap }
p { max-width: 19rem; margin: 0.6rem auto 0; font-size: 0.85rem; color: var(--chalk); text-wrap: balance }
