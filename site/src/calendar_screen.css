.line { display: grid; grid-template-columns: 12rem minmax(0, 1fr); column-gap: 1rem; align-items: end }
.line:not(.book) > .name { align-self: center }
.book { --track-height: 3rem; align-items: center; border-block-end: 1px solid var(--border) }
.name > *, .name { display: block; overflow: hidden; text-overflow: ellipsis; white-space: nowrap }
.name a { font: 600 1rem var(--font-heading); color: inherit; text-decoration: none }
.name a:hover { text-decoration: underline }
.name small { color: var(--muted-foreground) }
.empty { margin-block-start: 1rem }

/* On a phone, each title goes above its track. */
@media (max-width: 40rem) {
  .line { grid-template-columns: minmax(0, 1fr) }
  .line:not(.book) > .name { display: none }
  .book { --track-height: 1.75rem; padding-block-start: .4rem }
  .name { display: flex; align-items: baseline; gap: .5rem }
}
