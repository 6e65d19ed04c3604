header { display: flex; flex-wrap: wrap; align-items: center; justify-content: space-between; gap: 0.25rem 1rem }

.tools { display: flex }
button { padding-inline: 0.6rem; background: none; color: var(--linen) }
button:hover:enabled { background: #ffffff1a }
button[aria-pressed="true"]:enabled { background: var(--gold); color: var(--ink) }

/* app.css has how this shrinks in a small window. */
