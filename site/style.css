@import "stet/look";

/* Ink on warm paper, with a drafting blue. */
@palette { color: #3346d3; gray: warm; buttons: ink }

:root { --radius: 0.5rem }

.form-card { max-width: 32rem }

/* Signing in */
.sign-in { width: 100%; max-width: 24rem; margin-inline: auto }
.signed-out { visibility: hidden }
.sign-in-again { width: 26rem; border: 0; background: none; box-shadow: none }
.sign-in-again[open] { display: grid; gap: 1rem }
.sign-in-again > .row { order: -1 }
.sign-in-again::backdrop { background: var(--background) }
fieldset[name=code] { display: contents }
