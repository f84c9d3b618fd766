.toolbar { display: flex; flex-wrap: wrap; gap: 0.4rem; align-items: center; justify-content: space-between }
.tools { display: flex; flex-wrap: wrap; gap: 0.35rem }
.history { display: flex }

.tool {
  --tint: #c9d2f5;
  display: flex;
  gap: 0.4rem;
  align-items: center;
  width: auto;
  min-height: 2.5rem;
  padding: 0 0.65rem;
  border: 1.5px solid var(--line);
  border-radius: 11px;
  font-size: 0.9rem;
  font-weight: 600;
}

.tool-sea { --tint: #6cc6f2 }
.tool-mountain { --tint: #cbb8f0 }
.tool-village { --tint: #ff9d80 }
.tool-camp { --tint: var(--gold) }
.tool :global(svg) { color: var(--tint) }
.tool:hover { background: rgb(255 255 255 / 0.06) }
.tool[aria-pressed="true"] { border-color: var(--tint); background: color-mix(in srgb, var(--tint) 20%, transparent) }

.left { min-width: 1.35rem; border-radius: 1rem; background: var(--tint); color: var(--night); font-size: 0.8rem; text-align: center }
.hint { font-size: 0.85rem }
