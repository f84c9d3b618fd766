section { gap: 0.45rem; font-size: 0.875rem }
header { display: flex; align-items: baseline; justify-content: space-between }

.ring-inner { --dust: #ffe8b0 }
.ring-middle { --dust: #ffbac4 }
.ring-outer { --dust: #aad8ff }

.ring { display: grid; grid-template-columns: minmax(0, 1fr) }
.ring small { color: var(--muted-foreground) }
.slider { display: flex; gap: 0.4rem; align-items: center }
.slider span { flex: none; width: 4.9rem; color: var(--dust, inherit); font-weight: 600 }
.slider :global(input) { flex: 1; min-width: 0; --primary: var(--dust, var(--gold)) }
.slider output { width: 2.3rem; font-variant-numeric: tabular-nums; text-align: end }
.slider :global(button) { width: 1.75rem; height: 1.75rem; min-height: 0; margin-right: -0.4rem }

.add { display: flex; gap: 0.3rem; align-items: center }
.add span { flex: 1; white-space: nowrap }
.add button { padding-inline: 0.5rem; color: var(--dust) }
