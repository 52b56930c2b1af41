h1 a { color: inherit; font-style: italic; text-decoration-color: var(--border) }
.comparison { display: grid; grid-template-columns: auto minmax(0, 1fr); align-items: center; column-gap: 1rem }
.booked { opacity: .45 }
