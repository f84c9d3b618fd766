.stars { display: inline-flex; gap: 0.1em; color: rgb(255 255 255 / 0.3) }
.stars :global(svg) { width: 1em; height: 1em }
.stars :global(.earned) { color: var(--gold); fill: var(--gold) }
