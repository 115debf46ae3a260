.answer { gap: 0.75rem; align-self: start }
.answer > h2 { margin: 0 }
.option { position: relative; display: grid; gap: 0.25rem; padding: 0.75rem 1rem; border: 1px solid var(--border); border-radius: var(--radius) }
.option:has(:checked) { border-color: var(--primary); box-shadow: 0 0 0 1px var(--primary) }
.option:has(:disabled) { border-style: dashed; color: var(--muted-foreground) }
.option > label { font-weight: 600 }
.option > p { color: var(--muted-foreground); font-size: 0.93em }

/* The whole of an option can be clicked to choose it. */
.option:not(:has(:checked)) > label::after { content: ""; position: absolute; inset: 0 }

.amounts { display: grid; grid-template-columns: 1fr 1fr; gap: 0.75rem; margin-block: 0.5rem 0.25rem }
