.welcome {
  display: grid; gap: 2.5rem 5rem; align-content: center; align-items: center;
  max-width: 68rem; min-height: 100dvh; margin-inline: auto; padding: 2rem 1.25rem;
}

@media (min-width: 56rem) { .welcome { grid-template-columns: 1fr 24rem } }

p { margin: 0 }
.eyebrow { display: flex; align-items: center; gap: .5rem; font-weight: 600; color: var(--primary-text) }
h1 { font-size: clamp(2.2rem, 5vw, 3.6rem); line-height: 1.05 }
.lead { font: 1.35rem / 1.4 var(--font-heading) }

ol { display: grid; grid-template-columns: 4fr 5fr 3.4fr; gap: .25rem; margin-block: 1rem; padding: 0; list-style: none }
li { margin: 0; padding-inline-end: .75rem; color: var(--muted-foreground) }
li strong { display: block; color: var(--foreground) }
li::before { content: ""; display: block; height: 1.1rem; margin-block-end: .6rem; margin-inline-end: -.75rem; border-radius: 3px; background: var(--ink) }
.first { --ink: var(--first) }
.rewrite { --ink: repeating-linear-gradient(135deg, var(--rewrite) 0 2px, transparent 2px 5px) }
.second { --ink: var(--second) }
