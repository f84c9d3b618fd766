header { display: flex; align-items: center; justify-content: space-between }
h2 { font-family: var(--font-heading); font-size: 1.6rem; line-height: 1.1 }
.story, .aim, .outlook, .tally { font-size: 0.9rem }

.progress { gap: 0.25rem; font-weight: 400 }
.progress strong { color: var(--gold); font-size: 1.25rem }
.progress progress { width: 100% }

.bands { display: grid; grid-template-columns: 1fr 1fr; gap: 0.5rem }

.band {
  --tint: var(--gold);
  display: grid;
  grid-template-columns: minmax(0, 1fr);
  padding: 0.3rem 0.55rem 0.55rem;
  border: 1.5px solid var(--line);
  border-radius: 11px;
  font-size: 0.9rem;
  text-align: start;
}

.band-herons { --tint: var(--heron) }
.band:disabled { opacity: 1; cursor: default }
.band span { display: flex; align-items: baseline; justify-content: space-between }
.band strong { color: var(--tint); font-size: 1.1rem }

.band span:has(.sample) { gap: 0.6rem; align-items: center; margin-top: 0.15rem }
.band progress { min-width: 0 }

/* A piece of the band's trail, with one of its stops. */
.sample { position: relative; flex: none; width: 2.2rem; border-top: 2px solid var(--tint) }
.sample::after { content: ""; position: absolute; top: -6px; width: 10px; height: 10px; background: var(--tint) }
.band-larks .sample { border-top-style: dashed }
.band-larks .sample::after { border-radius: 50% }

.band[aria-pressed="true"] {
  border-color: var(--tint);
  background: color-mix(in srgb, var(--tint) 14%, transparent);
}

.outlook { display: grid; gap: 0.2rem; padding-left: 0.7rem; border-left: 3px solid var(--hot) }
.outlook.whole { border-color: var(--mild) }
.verdict { font-weight: 600 }

.hint { color: var(--gold) }
.tally { display: flex; gap: 0.6rem; align-items: baseline; justify-content: space-between }

.actions { display: flex; gap: 0.5rem }
.actions button { flex: 1 }
