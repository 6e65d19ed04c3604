/* Its height is fixed, so that the board doesn't move under the pointer when the words change. */
.verdict {
  --tone: #7fdcc0;
  display: flex;
  align-items: center;
  gap: 0.5rem;
  height: 5.75rem;
  padding: 0 1.25rem;
  border-radius: 0.75rem;
  outline: 1px dashed color-mix(in srgb, var(--tone) 45%, transparent);
  outline-offset: -6px;
  background: var(--ink);
  transition: background 0.2s;
}

.alarm { --tone: #ffa39e; background: #4d1424 }

[role="status"] { flex: 1 }
h3 { margin: 0; font: 400 1.3rem var(--font-heading); color: var(--tone) }
p { margin-top: 0.15rem; color: var(--chalk); line-height: 1.3 }
.alarm p { color: var(--linen) }

/* app.css has how this shrinks in a small window. */
