@import "stet/look";

@palette { color: #27508f; gray: warm }

:root { --font-heading: Charter, "Bitstream Charter", "Iowan Old Style", Georgia, serif }

.welcome { max-width: 60rem; margin-inline: auto; padding: 2rem 1rem }
.welcome { display: grid; grid-template-columns: repeat(auto-fit, minmax(min(20rem, 100%), 1fr)); gap: 2rem 3rem; align-items: center; align-content: center; min-height: 90dvh }
.welcome .stack > * { margin: 0 }
.welcome .eyebrow { color: var(--primary-text) }
.welcome h1 { font-size: clamp(2.4rem, 6vw, 3.4rem); line-height: 1.05 }
.welcome h1 + p { font-size: 1.2rem; color: var(--muted-foreground) }
.sign-in { width: 100%; max-width: 24rem; margin-inline: auto }
.signed-out { visibility: hidden }
.sign-in-again { width: 26rem; border: 0; background: none; box-shadow: none }
.sign-in-again[open] { display: grid; gap: 1rem }
.sign-in-again > .row { order: -1 }
.sign-in-again::backdrop { background: var(--background) }

/* Each of these colors means the same thing on every screen. */
.stopping { --tone: light-dark(#b42323, #f58f8a) }
.dropping { --tone: light-dark(#a15c07, #f0b455) }
.steady { --tone: var(--primary-text) }
.answered { --tone: light-dark(#17724a, #6fcf9c) }

.account { color: inherit; text-decoration: none; --gap: 0.5rem }
.eyebrow { font: 600 0.8rem var(--font-sans); letter-spacing: 0.07em; text-transform: uppercase }
.main-and-side { display: grid; grid-template-columns: minmax(0, 1fr); gap: 1.5rem; align-items: start }
@media (min-width: 56rem) { .main-and-side { grid-template-columns: minmax(0, 3fr) minmax(0, 2fr) } }
.note { display: grid; gap: 0.25rem; padding-inline-start: 1rem; border-inline-start: 3px solid var(--border); white-space: pre-line; overflow-wrap: anywhere }
.note h2 { color: var(--muted-foreground) }
.deadline-fields { display: grid; grid-template-columns: 3fr 2fr; gap: 0.25rem 0.75rem }
.deadline-fields small { grid-column: 1 / -1 }
.short-form { max-width: 28rem }
.hint { margin-top: -0.75rem }
.last-call { max-width: none }
.problem { padding-block: 2rem; text-align: center }
