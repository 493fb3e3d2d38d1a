@import "stet/look";

/* Ink on warm paper, with a drafting blue. */
@palette { color: #3346d3; gray: warm; buttons: ink }

:root {
  --radius: 0.5rem;
  --tint: color-mix(in oklab, var(--primary-text) 9%, var(--card));
}

/* The look spaces an article as prose, and these are laid out by their gaps. */
.stack > *, .titled > * { margin-block: 0 }

.stats { margin-bottom: 1.5rem }
.form-card { max-width: 32rem }
.full-width { max-width: none }
.badge.primary { background: var(--tint) }

.badge.count {
  padding-inline: 0.4rem;
  border-radius: 1rem;
  background: var(--primary-text);
  color: var(--background);
}

/* Cards side by side, as many as fit. */
.tiles {
  display: grid;
  gap: 1.25rem;
  grid-template-columns: repeat(auto-fill, minmax(min(100%, 20rem), 1fr));
}

/* A card whose heading's link covers all of it. */
.linked { position: relative }
.linked:hover { border-color: var(--primary-text) }
.linked :is(h2, h3) a { color: inherit; text-decoration: none }
.linked :is(h2, h3) a::after { content: ""; position: absolute; inset: 0 }
.linked > footer { justify-content: start; margin-top: auto }
.linked button, .linked p a { position: relative }

/* A main column, and a narrow one that goes under it on a phone. */
.with-aside { display: grid; gap: 2rem; align-items: start; grid-template-columns: minmax(0, 1fr) }

@media (min-width: 60rem) {
  .with-aside { grid-template-columns: minmax(0, 1fr) 21rem }
  .with-aside > .sticky { position: sticky; top: 5rem }
}

/* A team's members, and those who ask to join. */
.request {
  --gap: 0.5rem;
  padding: 0.75rem;
  border-radius: var(--radius);
  background: var(--tint);
  overflow-wrap: anywhere;
}

.members > li { align-items: center; gap: 0.5rem }
.members > li > * { align-self: center }
.faces { display: flex; gap: 0.125rem }

/* A drawing, a heading, and perhaps some buttons. */
.titled { display: flex; align-items: center; gap: 1rem }
.titled > hgroup { flex: 1; min-width: 0; overflow-wrap: anywhere }
main > .titled { flex-wrap: wrap }
main > .titled > hgroup { flex-basis: 14rem }
.icon-buttons { display: flex; flex: none; color: var(--muted-foreground) }
.list small.fixed { display: flex; align-items: center; gap: 0.25rem; color: var(--primary-text) }
.card > .add-entry { margin-top: auto; align-self: start }

.notes { white-space: pre-line; overflow-wrap: anywhere }
.outside { display: inline-flex; align-items: center; gap: 0.125rem; align-self: start }
.prompt { padding: 0.875rem 1.25rem; border-radius: var(--radius); background: var(--tint) }
.prompt + * { margin-top: 1.5rem }
.prompt > .button { background: var(--card) }
.prompt > p { flex: 1 1 16rem }

/* Abilities' names under a label. */
.chips h3, .losses h3, .not-had h3, .forecast h3 {
  margin-bottom: 0.375rem;
  font-size: 0.8125rem;
  font-weight: 500;
  color: var(--muted-foreground);
}

.chips ul { display: flex; flex-wrap: wrap; gap: 0.375rem; margin: 0; padding: 0; list-style: none }
.chips .badge { font-size: 0.875rem; white-space: normal }

/* Abilities to tick. */
.checklist { display: block }

.checklist > legend {
  float: left;
  width: 100%;
  margin-bottom: 0.25rem;
  font-size: 1.125rem;
  font-weight: 600;
}

.checklist > p { clear: both; margin-bottom: 0.75rem }

.check-row {
  display: flex;
  flex-wrap: wrap;
  align-items: center;
  gap: 0.25rem 1rem;
  padding: 0.625rem 0;
  border-top: 1px solid var(--border);
}

.check-row > label:first-child { flex: 1 1 14rem; gap: 0.75rem; font-weight: 500 }
.check-row > :not(label, span) { flex-basis: 100% }
.check-row small { display: block; font-weight: 400; color: var(--muted-foreground) }
.spare-toggle { margin-inline-start: auto; font-size: 0.875rem; color: var(--muted-foreground) }

/* The shared version, beside where your team stands. */
.panels {
  display: grid;
  gap: 1.25rem;
  grid-template-columns: repeat(auto-fit, minmax(min(100%, 22rem), 1fr));
}

.panels h2 { display: flex; align-items: center; gap: 0.5rem }
.panels footer { --gap: 0.5rem; margin-top: auto }
.panels footer:empty { display: none }

.badge.dashed {
  background: none;
  outline: 1px dashed var(--primary-text);
  outline-offset: -1px;
  color: var(--primary-text);
}

.history { margin: 1rem 0.375rem 0; padding: 0; list-style: none }

.history > li {
  --gap: 0.625rem;
  position: relative;
  padding-block: 0 1.5rem;
  padding-inline-start: 1.5rem;
  border-inline-start: 2px solid var(--border);
}

.history > li::before {
  content: "";
  position: absolute;
  inset-inline-start: -7px;
  top: 0.3rem;
  width: 12px;
  height: 12px;
  border-radius: 50%;
  background: var(--primary-text);
}

/* Where a team stands. Each verdict has one color, wherever it's shown. */
.waiting { --tone: var(--muted-foreground) }
.blocked { --tone: light-dark(#b4470f, #f5a068) }
.staying { --tone: light-dark(#0b6e80, #6cc8d9) }
.ready { --tone: light-dark(#15753f, #62d391) }
.switched { --tone: var(--primary-text) }
.verdict { font-size: 0.875rem; font-weight: 600; white-space: nowrap; color: var(--tone) }

.verdict::before {
  content: "";
  display: inline-block;
  width: 0.5rem;
  height: 0.5rem;
  margin-inline-end: 0.4rem;
  border-radius: 50%;
  background: currentColor;
  vertical-align: 0.05em;
}

.standing { border-top: 3px solid var(--tone) }
.headline { font-size: 1.0625rem }
.choices, .forecast ul { display: grid; gap: 0.375rem; margin: 0; padding: 0; list-style: none }

.choices li {
  display: flex;
  flex-wrap: wrap;
  align-items: center;
  justify-content: space-between;
  gap: 0.25rem 1rem;
  padding: 0.375rem 0.75rem;
  border-radius: var(--radius);
  background: var(--muted);
  font-weight: 500;
}

.choices button { background: var(--card); box-shadow: 0 0 0 1px var(--border) }
.standing:not(.staying) .losses.needed li { background: light-dark(#fdeee3, #3a2418) }
.not-had .choices li { background: none; outline: 1px dashed var(--muted-foreground); outline-offset: -1px }
.forecast ul { max-height: 40vh; overflow: auto }

/* Every ability of a kind, and whether your team needs it. */
.own-needs { grid-template-columns: repeat(auto-fill, minmax(min(100%, 20rem), 1fr)) }
.own-needs > li { flex-wrap: nowrap; gap: 0.75rem }
.own-needs > li > div { flex: 1; min-width: 0; overflow-wrap: anywhere }
.own-needs small { display: block; font-weight: 400 }
.own-needs .mark.absent { margin-inline: 0.3125rem }

/* A kind that a team takes part in. */
.holding { flex-wrap: wrap }
.holding > hgroup { flex-basis: 10rem }
.outcome { max-width: 16rem; margin-inline-start: auto; font-size: 0.875rem; text-align: end }

/* What a team has removed, which follows its kinds. */
.stack > .removed { margin-top: 1rem }

/* A kind's card on the first screen. */
.kind-card > footer { padding-top: 0.75rem; border-top: 1px solid var(--border) }

.version-tag {
  align-self: start;
  padding: 0.125rem 0.5rem;
  border-radius: 0.25rem;
  background: var(--foreground);
  color: var(--background);
  font: 600 0.8125rem/1.5 ui-monospace, monospace;
}

.version-tag.quiet {
  margin-inline-start: 0.25rem;
  padding: 0 0.3rem;
  border: 1px solid var(--border);
  background: var(--card);
  color: var(--muted-foreground);
  font-size: 0.75rem;
}

.contenders { display: grid; gap: 0.375rem; padding: 0; list-style: none }
.contenders > li { display: flex; justify-content: space-between; gap: 1rem }
.progress > div { display: flex; gap: 3px; margin-bottom: 0.375rem }
.progress > small { display: block }
.progress i { flex: 1; height: 0.5rem; border-radius: 2px; background: var(--tone) }

/* The table of who needs what. */
.needs tr:has(.suggested) { --row-background: var(--tint) }
.needs .suggested { font-weight: 600 }
.needs :is(th, td):nth-child(2) { width: 1%; text-align: end }
.needs :is(th, td):nth-child(n + 3) { position: relative; text-align: center }

.mark {
  display: inline-block;
  flex: none;
  width: 0.875rem;
  height: 0.875rem;
  border-radius: 50%;
  vertical-align: middle;
  print-color-adjust: exact;
}

.mark.needed { background: var(--foreground) }
.mark.stated { border-radius: 1px; background: var(--foreground); rotate: 45deg; scale: 0.85 }
.mark.spare { border: 2px solid var(--muted-foreground) }
.mark.absent { width: 0.25rem; height: 0.25rem; background: var(--border) }
tr:has(.suggested) .mark:is(.needed, .stated) { background: var(--primary-text) }

.legend {
  display: flex;
  max-width: none;
  flex-wrap: wrap;
  gap: 0.25rem 1.5rem;
  font-size: 0.8125rem;
  color: var(--muted-foreground);
}

.legend > span { display: inline-flex; align-items: center; gap: 0.375rem }

.legend-swatch {
  width: 1.25rem;
  height: 0.875rem;
  border: 1px solid var(--primary-text);
  border-radius: 3px;
  background: var(--tint);
}

/* How near an ability is to being suggested. */
.tally {
  display: inline-flex;
  min-width: 7rem;
  align-items: center;
  gap: 0.5rem;
  white-space: nowrap;
  font-size: 0.875rem;
  color: var(--muted-foreground);
}

.tally.full { color: var(--primary-text); font-weight: 600 }
.pips { display: inline-flex; gap: 2px }
.pips > i { width: 0.875rem; height: 0.375rem; border-radius: 2px; background: var(--border) }
.pips > .on { background: currentColor }

/* On a phone, this leaves room to see that the teams' columns follow. */
@media (max-width: 40rem) {
  .needs .pips { display: none }
  .needs .tally { min-width: 0 }
}

/* Signing in */
.sign-in { width: 100%; max-width: 24rem; margin-inline: auto }
.signed-out { visibility: hidden }
.sign-in-again { width: 26rem; border: 0; background: none; box-shadow: none }
.sign-in-again[open] { display: grid; gap: 1rem }
.sign-in-again > .row { order: -1 }
.sign-in-again::backdrop { background: var(--background) }
fieldset[name=code] { display: contents }
