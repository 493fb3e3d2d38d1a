@import "stet/look";

/* Ink on warm paper, with a drafting blue. */
@palette { color: #3346d3; gray: warm; buttons: ink }

:root {
  --radius: 0.5rem;
  --tint: color-mix(in oklab, var(--primary-text) 9%, var(--card));
}

/* Cards side by side, as many as fit. */
.tiles { display: grid; gap: 1.25rem; grid-template-columns: repeat(auto-fill, minmax(min(100%, 20rem), 1fr)) }

/* A card whose heading's link covers all of it. */
.linked { position: relative }
.linked:hover { border-color: var(--primary-text) }
.linked :is(h2, h3) a { color: inherit; text-decoration: none }
.linked :is(h2, h3) a::after { content: ""; position: absolute; inset: 0 }
.linked > footer { margin-top: auto }
.linked button { position: relative }

.with-aside { display: grid; gap: 2rem; align-items: start; grid-template-columns: minmax(0, 1fr) }
@media (min-width: 60rem) { .with-aside { grid-template-columns: minmax(0, 1fr) 21rem } }

.request { --gap: 0.5rem; padding: 0.75rem; border-radius: var(--radius); background: var(--tint); overflow-wrap: anywhere }
.faces { display: flex; gap: 0.125rem }

/* A drawing, a heading, and perhaps some buttons. */
.titled { display: flex; align-items: center; gap: 1rem }
.titled > hgroup { flex: 1; min-width: 0 }
.icon-buttons { display: flex; flex: none; color: var(--muted-foreground) }
.card > .add-entry { margin-top: auto; align-self: start }

.form-card { max-width: 32rem }

/* Signing in */
.sign-in { width: 100%; max-width: 24rem; margin-inline: auto }
.signed-out { visibility: hidden }
.sign-in-again { width: 26rem; border: 0; background: none; box-shadow: none }
.sign-in-again[open] { display: grid; gap: 1rem }
.sign-in-again > .row { order: -1 }
.sign-in-again::backdrop { background: var(--background) }
fieldset[name=code] { display: contents }
