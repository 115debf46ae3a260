figure { display: grid; gap: 0.75rem; margin: 0 }
.chart { display: flex; gap: 0.5rem }
.slot { flex: 1; min-width: 0; max-width: 7rem; text-align: center; font-size: 0.9em }
.slot small { display: block; color: var(--muted-foreground); line-height: 1.25; overflow: hidden; text-overflow: ellipsis }
.plot { position: relative; height: 8rem; margin-bottom: 0.35rem }
.plot > div { position: absolute; inset: auto 0 0; border-radius: 3px 3px 0 0 }
.ceiling { border: 1px dashed var(--muted-foreground); border-bottom-style: solid }
.level { background: var(--primary) }
