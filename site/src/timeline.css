.lane { display: grid; grid-template-columns: repeat(var(--weeks), minmax(0, 1fr)) }
.lane > * { grid-row: 1 }

.months { font-size: .75rem; color: var(--muted-foreground); white-space: nowrap }
.months > span { padding-inline-start: .25rem; border-inline-start: 1px solid var(--border) }

.columns-lane { height: 6rem; border-block-end: 1px solid var(--border) }
.week { display: flex; align-items: end; padding-inline: min(2px, 8%) }
.week:hover { background: color-mix(in srgb, var(--foreground) 5%, transparent) }
.week > .room { display: flex; flex: 1; flex-direction: column; justify-content: end; border-radius: 3px 3px 0 0; overflow: hidden }

.track { height: var(--track-height, 2.25rem); align-items: center }
.bar { height: 1.1rem; margin-inline: min(2px, 8%); border-radius: 3px }
.bar.rewrite { margin-inline: 0; height: .6rem; border-radius: 0 }
.bar.waiting { height: .6rem; border-radius: 0; border-inline-start: 2px solid var(--muted-foreground) }
.now { align-self: stretch; background: var(--this-week) }
.now-label { padding-inline: 0; font-size: .75rem; white-space: nowrap; color: var(--muted-foreground) }

.room { background: var(--spare) }
.first { background: var(--first) }
.second { background: var(--second) }
.rewrite { background: repeating-linear-gradient(135deg, var(--rewrite) 0 2px, transparent 2px 5px) }
.pause { box-sizing: border-box; border: 1px dashed var(--muted-foreground) }
.waiting { background: linear-gradient(var(--muted-foreground), var(--muted-foreground)) center / 100% 1px no-repeat }

.week-by-week { font-size: .875rem }
.week-by-week ul { columns: 20rem; margin-block: .5rem 0; padding: 0; list-style: none; font-variant-numeric: tabular-nums }
.week-by-week li { margin: 0; padding-block: .1rem; break-inside: avoid }

.legend { display: flex; flex-wrap: wrap; gap: .25rem 1rem; padding: 0; list-style: none; font-size: .8rem; color: var(--muted-foreground) }
.legend li { display: flex; align-items: center; gap: .4rem; margin: 0 }
.legend span { width: .9rem; height: .7rem; border-radius: 2px }
@media print { .lane, .legend { print-color-adjust: exact } }
