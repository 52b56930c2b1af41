@import "stet/look";

/* The build works out the page's colors from this one. `stet doc PAGE-PARTS.look` has the other settings, and the classes. */
@palette { color: #2b4a80; gray: warm }

:root {
  --font-heading: "Iowan Old Style", "Palatino Linotype", Palatino, Georgia, "Liberation Serif", serif;

  /* Blue pencil for the first reading, the author's ochre for the rewrite, and red for the second. */
  --first: light-dark(#2f5597, #82a7e8);
  --rewrite: light-dark(#b9861f, #d9ad55);
  --second: light-dark(#b8442f, #ee8b76);
  --spare: light-dark(#e7e1d6, #3a3630);
  --this-week: color-mix(in srgb, var(--rewrite) 16%, transparent);
}

body { background: light-dark(#faf7f1, var(--background)) }
h1, h2, hgroup p, .list div { overflow-wrap: anywhere }
.stats { margin-block-end: .75rem }
h1 { font-size: 2rem }
h2 { font-family: var(--font-heading); font-size: 1.3rem }
.card.stack > :is(p, ul, ol, dl) { margin-block: 0 }

.stage-first_reading { --ink: var(--first) }
.stage-rewriting { --ink: light-dark(#7d5a10, var(--rewrite)) }
.stage-second_reading { --ink: light-dark(#a33a27, var(--second)) }
.stage-first_reading, .stage-rewriting, .stage-second_reading {
  color: var(--ink); background: color-mix(in srgb, var(--ink) 13%, transparent);
}

.next-step { display: flex; flex-wrap: wrap; align-items: center; gap: .25rem .6rem }
.canceled > :not(.next-step, .restore) { filter: grayscale(1); opacity: .7 }
.note { max-width: 40rem; white-space: pre-wrap; overflow-wrap: anywhere }

/* The foot of a card, where its dates are accepted. */
.decision { padding-block-start: 1.25rem; border-block-start: 1px solid var(--border) }
.decision footer { align-items: center; padding: 0; border: 0 }
.decision footer small { flex: 1 1 16rem }

/* A narrow column of controls beside what they change. */
.with-sidebar { display: grid; gap: 2rem; align-items: start }
.with-sidebar > * { min-width: 0 }
@media (min-width: 56rem) { .with-sidebar { grid-template-columns: 19rem 1fr } }

.sign-in { width: 100%; max-width: 24rem; margin-inline: auto }
.signed-out { visibility: hidden }
.sign-in-again { width: 26rem; border: 0; background: none; box-shadow: none }
.sign-in-again[open] { display: grid; gap: 1rem }
.sign-in-again > .row { order: -1 }
.sign-in-again::backdrop { background: var(--background) }

.account { display: flex; align-items: center; gap: .5rem; color: inherit; text-decoration: none }
