.phases { display: grid; grid-template-columns: repeat(auto-fit, minmax(12rem, 1fr)); gap: 1.25rem; padding: 0; list-style: none }
.phases li { display: grid; gap: .15rem; align-content: start; margin: 0; padding-block-start: .6rem; border-block-start: 3px solid var(--ink) }
.first { --ink: var(--first) }
.rewrite { --ink: var(--rewrite) }
.second { --ink: var(--second) }
h3 { font: 600 .75rem var(--font-sans); letter-spacing: .06em; text-transform: uppercase; color: var(--muted-foreground) }
.dates { font: 600 1.1rem var(--font-heading) }
p { margin: 0 }
dl, .due { margin-block-start: .5rem; font-size: .875rem }
dl { display: block }
dl > div { display: flex; justify-content: space-between; padding-block: .2rem; border-block-start: 1px solid var(--border) }
dt { font: inherit; color: var(--muted-foreground) }
dd { margin: 0; font-variant-numeric: tabular-nums }
