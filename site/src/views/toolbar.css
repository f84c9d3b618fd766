.toolbar { display: grid; grid-template-columns: 1fr auto; gap: 0.6rem 0.3rem; align-items: center }
.tools { display: flex; gap: 0.35rem }
.history { display: flex }

.tool {
  --tint: #c9d2f5;
  display: flex;
  gap: 0.4rem;
  align-items: center;
  width: auto;
  min-height: 2.5rem;
  padding: 0 0.65rem;
  border: 1.5px solid var(--line);
  border-radius: 11px;
  font-size: 0.9rem;
  font-weight: 600;
}

.tool-sea { --tint: #6cc6f2 }
.tool-mountain { --tint: #cbb8f0 }
.tool-village { --tint: #ff9d80 }
.tool-camp { --tint: var(--gold) }
.tool-second_camp { --tint: var(--heron) }
.tool :global(svg) { color: var(--tint) }
.tool:hover { background: rgb(255 255 255 / 0.06) }

.tool[aria-pressed="true"] {
  border-color: var(--tint);
  background: color-mix(in srgb, var(--tint) 20%, transparent);
}

.left {
  min-width: 1.35rem;
  border-radius: 1rem;
  background: var(--tint);
  color: var(--night);
  font-size: 0.8rem;
  text-align: center;
}

.purpose { grid-column: 1 / -1; font-size: 0.85rem }

/* The sandbox's six tools fill a row. */
@container (width > 575px) {
  .tools:has(.tool-second_camp) { grid-column: 1 / -1 }
  .tools:has(.tool-second_camp) .tool { flex: auto; justify-content: center; padding-inline: 0 }
  .tools:has(.tool-second_camp) ~ .purpose { grid-area: 2 / 1 }
}

/* In a narrow dock the tools have a row to themselves, with each name under its icon. */
@container (max-width: 575px) {
  .tools { grid-column: 1 / -1 }

  .tool {
    position: relative;
    flex: 1;
    flex-direction: column;
    gap: 0;
    justify-content: center;
    padding: 0.3rem 0;
    font-size: 0.75rem;
    text-align: center;
    white-space: normal;
  }

  .tool-second_camp { line-height: 1 }
  .tool :global(svg) { width: 1.15rem; height: 1.15rem }
  .left { position: absolute; top: -0.4rem; right: -0.2rem }
  .purpose { grid-area: 2 / 1; font-size: 0.78rem }
}
