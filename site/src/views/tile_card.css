section { gap: 0.55rem; font-size: 0.875rem }
header { display: flex; align-items: baseline; justify-content: space-between }
.segmented { display: flex; width: 100% }
.segmented button { flex: 1 }

dl { display: grid; grid-template-columns: 6.2rem 1fr; gap: 0.15rem 0.3rem }
dt { color: var(--muted-foreground); font-weight: 400 }

figure { margin: 0 }
figcaption { font-size: 0.8rem }
svg { display: block; width: 100% }
.mild-range { fill: var(--mild); opacity: 0.16 }
.now { fill: white; opacity: 0.14 }
circle { fill: var(--swatch) }

.key {
  display: flex;
  overflow: hidden;
  border-radius: 6px;
  color: var(--night);
  font-size: 0.75rem;
  font-weight: 600;
}

.key span { flex: 1; padding: 0.15rem 0; background: var(--swatch); text-align: center }

.cold { --swatch: var(--cold) }
.mild { --swatch: var(--mild) }
.hot { --swatch: var(--hot) }
.zone-frozen { --swatch: #5b56a8; color: white }
.zone-cold { --swatch: #8f6fc0 }
.zone-cool { --swatch: #d886ac }
.zone-warm { --swatch: #f8ad7c }
.zone-hot { --swatch: #ffe28a }
