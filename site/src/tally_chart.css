.tally { display: grid; gap: 1rem }
dl { display: grid; grid-template-columns: repeat(auto-fit, minmax(7.5rem, 1fr)); gap: 1rem; margin: 0 }
dl > div { padding-inline-start: 0.75rem; border-inline-start: 4px solid var(--tone) }
dt { color: var(--muted-foreground); font-weight: 400 }
dd { margin: 0; font: 600 2.1rem / 1.1 var(--font-heading) }

.shares { display: flex; gap: 2px; height: 0.9rem; border-radius: 3px; overflow: hidden }
.shares:empty { background: var(--muted) }
.shares > div { background: var(--tone) }
