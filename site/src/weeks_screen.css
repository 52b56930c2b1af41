.months { --gap: 1.25rem }
.month h2 { margin-block-end: .5rem; font-size: 1.05rem }
.tiles { display: grid; grid-template-columns: repeat(auto-fill, minmax(8rem, 1fr)); gap: .5rem }

.tile {
  display: grid; gap: .4rem; align-content: start; padding: .6rem;
  border: 1px solid var(--border); border-radius: var(--radius); background: var(--card);
}

.tile.closed { border-style: dashed; background: none }
.tile input { width: 100%; font-variant-numeric: tabular-nums }
.tile small { color: var(--muted-foreground) }
.tile:has(:global(.form-error)) { grid-column: span 2 }
.meter { height: 4px; border-radius: 2px; background: var(--border); overflow: hidden }
.meter > div { height: 100%; background: var(--primary) }
.closed .meter { visibility: hidden }
