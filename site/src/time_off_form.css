:global(dialog.time-off) { width: 56rem }
h3 { font-size: 1rem }
.lowered, .closed { columns: 15rem; margin: 0; padding: 0; list-style: none; font-variant-numeric: tabular-nums }
.lowered li, .closed li { margin: 0; break-inside: avoid }
.alert { overflow-wrap: anywhere }
