.year { display: flex; align-items: center; gap: 0.6rem }

.season { display: grid; flex: none; width: 7.4rem; margin: 0; line-height: 1.2 }
.season strong { font-family: var(--font-heading); font-size: 1.05rem; white-space: nowrap }

.timeline { position: relative; flex: 1; min-width: 0 }

.timeline:has(:focus-visible) {
  outline: 2px solid var(--ring);
  outline-offset: 4px;
  border-radius: 4px;
}

/* The slider can't be seen. It lies over the cells, and takes the pointer and the keys for them. */
.timeline :global(input) {
  position: absolute;
  inset: -10px 0;
  width: 100%;
  height: auto;
  margin: 0;
  opacity: 0;
  cursor: pointer;
}

.cells { display: flex; gap: 2px; height: 1.1rem }

.cells span {
  flex: 1;
  border-radius: 3px;
  background: rgb(255 255 255 / 0.14);
  transition: background 0.3s, scale 0.2s;
}

.cells .walked { background: var(--gold) }
.cells .now { scale: 1 1.45; outline: 1.5px solid white }
