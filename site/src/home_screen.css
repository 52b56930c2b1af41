article h2 { font-size: 1.4rem }
article h2 a { color: inherit; text-decoration-color: var(--border) }
.key-dates { display: grid; grid-template-columns: repeat(auto-fit, minmax(12rem, 1fr)); gap: 1rem }
.key-dates > div { display: block; padding-inline-start: .75rem; border-inline-start: 3px solid var(--ink) }
.first { --ink: var(--first) }
.rewrite { --ink: var(--rewrite) }
.second { --ink: var(--second) }
dt { font-size: .8rem; font-weight: normal; color: var(--muted-foreground) }
dd { margin: 0; font-weight: 500 }
article > header { display: flex; flex-wrap: wrap; align-items: start; justify-content: space-between; gap: .5rem; margin: 0 }
