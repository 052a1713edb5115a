@import "stet/look";

/* The green of a front door, on warm paper. The build works out the other colors from it. */
@palette { color: #2f6b4f; gray: warm }

:root { --font-heading: "Iowan Old Style", "Palatino Linotype", Palatino, Georgia, serif }

.account { display: flex; align-items: center; gap: 0.5rem; color: inherit; text-decoration: none }
.fields { display: grid; gap: 1rem; grid-template-columns: repeat(auto-fit, minmax(9rem, 1fr)) }
@media (min-width: 40rem) { .fields.thirds { grid-template-columns: repeat(3, 1fr) } }
.plan, .plan > * { max-width: none }
.choices { --gap: 1.5rem }
/* Hides the widget's own tip, which can't say which it means of a time that happens twice. */
.asked time { pointer-events: none }
.grow { flex: 1 }
@media (max-width: 30rem) { .grow { flex-basis: 100% } }
blockquote { margin: 0; padding-inline-start: 0.8rem; border-inline-start: 3px solid var(--border); color: inherit }

.cards {
  display: grid;
  gap: 1rem;
  grid-template-columns: repeat(auto-fill, minmax(min(20rem, 100%), 1fr));
  padding: 0;
  list-style: none;
}

.sign-in { width: 100%; max-width: 24rem; margin-inline: auto }
.signed-out { visibility: hidden }
.sign-in-again { width: 26rem; border: 0; background: none; box-shadow: none }
.sign-in-again[open] { display: grid; gap: 1rem }
.sign-in-again > .row { order: -1 }
.sign-in-again::backdrop { background: var(--background) }
fieldset[name=code] { display: contents }

.chips { margin: 0; padding: 0; list-style: none; --gap: 0.5rem }
.attention { border-color: var(--primary); box-shadow: 0 0 0 1px var(--primary) }
.back { display: inline-flex; gap: 0.35rem; align-items: center; color: var(--muted-foreground); text-decoration: none }
.back + header { margin-top: 0.5rem }
.typed { white-space: pre-line; overflow-wrap: anywhere }

.category-icon {
  display: inline-grid;
  place-items: center;
  flex: none;
  width: 2.25rem;
  height: 2.25rem;
  border-radius: 50%;
  background: var(--muted);
  color: var(--primary-text);
}

/* Each of the four groups has one color, wherever it's shown. */
.within_limit { --group: light-dark(#3c8560, #6dbb91) }
.approved { --group: light-dark(#3b6fb6, #7fabe8) }
.after_silence { --group: light-dark(#c08a1e, #e2b553) }
.unapproved { --group: light-dark(#c2452f, #ef8470) }

.bar { display: block; width: 100%; height: 0.4rem; border-radius: 1rem; overflow: hidden; background: var(--muted) }
.bar rect { fill: var(--group) }

/* A stay's four tabs have to fit a phone. */
@media (max-width: 26rem) {
  [role=tablist] { gap: 0.5rem; justify-content: space-between }
  [role=tab] { font-size: 0.93em }
}

dialog.confirm p { white-space: pre-line }

/* A stay's first screen */
.overview { display: grid; gap: 1.5rem; align-items: start }
@media (min-width: 56rem) { .overview { grid-template-columns: minmax(0, 1fr) 22rem } }

.limits { display: grid; gap: 0.9rem; margin: 0; padding: 0; list-style: none }
.limits li { display: grid; grid-template-columns: auto 1fr auto; gap: 0.2rem 0.75rem; align-items: center }
.limits li:not(.unset) .category-icon { grid-row: span 3; align-self: start }
.limits .bar, .limits small { grid-column: 2 / -1 }
.limits .left { font-weight: 600; font-variant-numeric: tabular-nums }
.limits .unset :is(.left, .category-icon) { color: var(--muted-foreground); font-weight: 400 }
.wait { display: flex; gap: 0.75rem; align-items: center; padding-top: 1rem; border-top: 1px solid var(--border) }

.titled { display: grid; grid-template-columns: auto minmax(0, 1fr) auto; gap: 0.75rem; align-items: center }
.titled :is(h2, h3) { margin: 0; overflow-wrap: anywhere }
.request > * { margin: 0 }
.amount { font-size: 1.15rem; font-variant-numeric: tabular-nums }

.standing { display: grid; gap: 0.35rem; padding: 0.75rem 1rem; border-radius: var(--radius); background: var(--muted) }
.standing > span { color: var(--muted-foreground); font-size: 0.9em }
.standing progress { width: 100% }
.standing > strong::before, .dot::before {
  content: "";
  display: inline-block;
  width: 0.6rem;
  height: 0.6rem;
  margin-inline-end: 0.5rem;
  border-radius: 50%;
  background: var(--group, var(--muted-foreground));
}

/* The sheet */
.panel { --gap: 1.25rem }
.spent { color: var(--muted-foreground) }
.spent strong { color: var(--foreground); font: 600 2rem var(--font-heading) }
.totals .bar { height: 0.9rem }
.totals dl { display: grid; grid-template-columns: 1fr 1fr; gap: 1rem; margin: 0 }
.totals dt { color: var(--muted-foreground); font-size: 0.9em }
.totals dd { margin: 0 1.1rem; font-size: 1.2rem; font-weight: 600; font-variant-numeric: tabular-nums }

.tags { display: inline-flex; align-items: center; flex-wrap: wrap; gap: 0.3rem }
.tag {
  padding: 0.1rem 0.55rem;
  border-radius: 1rem;
  background: color-mix(in srgb, var(--group) 16%, transparent);
  color: color-mix(in srgb, var(--group) 55%, var(--foreground));
  font-size: 0.85em;
  font-weight: 500;
  white-space: nowrap;
}

.reasons { display: grid; gap: 0.7rem; margin: 0; padding: 0; list-style: none }
.reasons li { display: grid; gap: 0.1rem }
.reasons span { padding-inline-start: 1.1rem; color: var(--muted-foreground); font-size: 0.9em }

.summary { display: grid; gap: 1.25rem }
@media (min-width: 56rem) { .summary { grid-template-columns: minmax(0, 1fr) minmax(0, 1fr) } }

.sums { display: grid; gap: 0.3rem; margin: 0; font-variant-numeric: tabular-nums }
.sums div { display: flex; align-items: baseline; justify-content: space-between; gap: 1rem }
.sums dd { margin: 0 }
.sums .sum { padding-top: 0.4rem; border-top: 1px solid var(--border); font-size: 1.1em }
.sums .sum > * { color: var(--foreground); font-weight: 600 }

.clip { margin-inline-start: 0.4rem; color: var(--muted-foreground) }
tr:has(.returned) { --row-background: light-dark(#fdf1ed, #35211d) }
form.inline { display: grid; grid-template-columns: 1fr auto; gap: 0.5rem; align-items: end }
form.inline > button { align-self: end }
form.inline textarea { min-height: 0 }

.reasons .unused span::before {
  content: "";
  display: inline-block;
  width: 0.6rem;
  height: 0.6rem;
  margin-inline: -1.1rem 0.5rem;
  border: 1px solid;
  border-radius: 50%;
}

dialog.purchase { width: 54rem; max-width: calc(100vw - 1.5rem) }
.halves { display: grid; gap: 1.5rem 2.5rem; align-items: start; margin-top: 1.25rem }
@media (min-width: 50rem) { .halves { grid-template-columns: minmax(0, 1fr) minmax(0, 1fr) } }
.uploads:empty { display: none }

/* The balance and the payments */
.settling { align-items: start }
.balance h2, .payment :is(h3, p) { margin: 0 }
.balance dt, .payment h3, .who-owes { overflow-wrap: anywhere }
.balance dd { flex: none }
.who-owes p { margin: 0 }
.who-owes .muted { font-size: 0.9em }
.balance .who-owes { padding-top: 0.75rem; border-top: 1px solid var(--border) }
.balance .who-owes strong { font: 600 1.3rem var(--font-heading) }
.payment { --gap: 0.5rem }
.struck { color: var(--muted-foreground); text-decoration: line-through }

/* The discussion */
.reading { max-width: 44rem }
.history { display: grid; gap: 1rem; margin: 0; padding: 0; list-style: none }
.history li { display: grid; grid-template-columns: auto minmax(0, 1fr); gap: 0.75rem; align-items: start }
.history p { margin: 0; overflow-wrap: anywhere }
.history .message {
  width: fit-content;
  margin-top: 0.35rem;
  padding: 0.5rem 0.8rem;
  border-radius: 0.2rem 0.9rem 0.9rem;
  background: color-mix(in srgb, var(--primary) 11%, transparent);
}

/* The list of stays */
.stay-card { position: relative }
.stay-card:hover { border-color: var(--primary) }
.stay-card h3 { font: 600 1.3rem var(--font-heading) }
.stay-card h3 a { color: inherit; text-decoration: none }
.stay-card h3 a::after { content: ""; position: absolute; inset: 0 }

/* A visitor's screen */
.welcome { display: grid; gap: 3rem; align-items: center; max-width: 62rem; min-height: 100dvh; margin-inline: auto; padding: 2rem 1.25rem }
@media (min-width: 50rem) { .welcome { grid-template-columns: 1fr 23rem; gap: 5rem } }
.welcome h1 { font-size: clamp(1.8rem, 4vw, 2.6rem); line-height: 1.15 }
.welcome .name { display: flex; gap: 0.5rem; align-items: center; color: var(--primary-text); font-weight: 600 }
.welcome .bar { height: 0.9rem }
.welcome .sign-in { max-width: none }
