@import "stet/look";

/* The build works out the page's colors from this one. `stet doc PAGE-PARTS.look` has the other settings, and the classes. */
@palette { color: #2b4a80; gray: warm }

:root { --font-heading: "Iowan Old Style", "Palatino Linotype", Palatino, Georgia, "Liberation Serif", serif }

/* A narrow column of controls beside what they change. */
.with-sidebar { display: grid; gap: 2rem; align-items: start }
.with-sidebar > * { min-width: 0 }
@media (min-width: 56rem) { .with-sidebar { grid-template-columns: 19rem 1fr } }

.sign-in { width: 100%; max-width: 24rem; margin-inline: auto }
.signed-out { visibility: hidden }
.sign-in-again { width: 26rem; border: 0; background: none; box-shadow: none }
.sign-in-again[open] { display: grid; gap: 1rem }
.sign-in-again > .row { order: -1 }
.sign-in-again::backdrop { background: var(--background) }
fieldset[name=code] { display: contents }

.account { display: flex; align-items: center; gap: .5rem; color: inherit; text-decoration: none }
