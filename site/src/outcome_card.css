.outcome {
  display: grid;
  gap: 0.75rem;
  padding: clamp(1rem, 3vw, 2rem);
  border: 1px solid color-mix(in oklab, var(--tone) 30%, var(--background));
  border-top: 4px solid var(--tone);
  border-radius: var(--radius);
  background: color-mix(in oklab, var(--tone) 6%, var(--card));
}

.outcome > * { max-width: none; margin-block: 0 }
.eyebrow { color: var(--tone) }
.headline { font: 600 clamp(1.6rem, 3.2vw, 2.3rem) / 1.15 var(--font-heading); text-wrap: balance }
.outcome > .reason { max-width: 56ch; font-size: 1.05rem }

.verdict {
  display: flex;
  align-items: center;
  gap: 0.5rem;
  padding-top: 1rem;
  border-top: 1px solid color-mix(in oklab, var(--tone) 20%, transparent);
}
.verdict > p { margin: 0 }
div.verdict { flex-wrap: wrap; justify-content: space-between }

.comparison { display: grid; grid-template-columns: auto 1fr auto; gap: 0.5rem 0.75rem; padding-top: 1rem }
.bar { display: grid; grid-column: 1 / -1; grid-template-columns: subgrid; align-items: center }
.bar > span { color: var(--muted-foreground) }
.track { height: 1.25rem; border-radius: 3px; background: color-mix(in oklab, var(--foreground) 7%, transparent) }
.fill { --fill: var(--tone); height: 100%; border-radius: inherit; background: var(--fill) }
.bar:first-child .fill { --fill: color-mix(in oklab, var(--foreground) 35%, transparent) }
.fill.paused { background: repeating-linear-gradient(135deg, var(--fill) 0 2px, transparent 2px 7px) }

.limit { position: relative; grid-column: 2; height: 1.25rem; font-size: 0.85em }
.limit::after { content: ""; position: absolute; inset: -4rem -1px 1.35rem auto; border-left: 2px dashed var(--foreground) }
.limit span { position: absolute; right: 0; translate: 50%; white-space: nowrap }
