@import "stet/look";

@palette { color: #f0b95b; gray: cool }

:root {
  --radius: 10px;
  --font-heading: "Iowan Old Style", "Palatino Linotype", Palatino, Georgia, serif;
  --night: #0a0d20;
  --panel: rgb(20 25 54 / 0.86);
  --line: rgb(170 185 255 / 0.16);
  --gold: #ffd479;
  --heron: #9be7ff;
  --cold: #7fb8f5;
  --mild: #86d871;
  --hot: #f58f5e;
}

main.dark {
  --background: #10142f;
  --card: #171c3e;
  --popover: #171c3e;
  --secondary: #2b3366;
  --muted: #232a56;
  --accent: #343d78;
  --border: #333b6e;
  --muted-foreground: #aab2d8;
}

/* What takes the focus is scrolled clear of the planet. */
html { scroll-padding-top: 48svh }

body { background: var(--night) }

dialog h2 { font-family: var(--font-heading); font-size: 1.6rem }

main {
  display: grid;
  grid-template-columns: minmax(0, 1fr);
  gap: 0.75rem;
  padding: 0.75rem;
  background: var(--night);
}

.masthead { display: flex; gap: 0.25rem; align-items: center }

.masthead h1 {
  flex: 1;
  margin: 0;
  color: var(--gold);
  font-size: clamp(1rem, 4.8vw, 1.3rem);
  white-space: nowrap;
}

.first-steps {
  margin: 0;
  color: #c9d2f5;
  font-size: 0.9rem;
  text-align: center;
  pointer-events: none;
}

.rail { display: grid; grid-template-columns: minmax(0, 1fr); gap: 0.75rem; align-content: start }

.panel {
  display: grid;
  grid-template-columns: minmax(0, 1fr);
  gap: 0.7rem;
  align-content: start;
  padding: 0.9rem 1rem;
  border: 1px solid var(--line);
  border-radius: 16px;
  background: var(--panel);
}

.dock { container-type: inline-size }

.panel h3 { font-family: var(--font-heading); font-size: 1.15rem }
.panel :is(h2, h3, p, dl, dd) { margin: 0 }

/* In a narrow window the planet stays in sight, and the panels scroll under it. */
#planet {
  position: sticky;
  top: 0;
  z-index: 1;
  width: calc(100% + 1.5rem);
  max-width: none;
  height: min(100vw, 46svh);
  margin: 0 -0.75rem;
  outline-offset: -3px;
  background: radial-gradient(ellipse closest-side, #1c2350, var(--night));
  touch-action: none;
  cursor: grab;
}

/* In a wide window the canvas fills it, and the panels float. camera.stet leaves room for them. */
@media (min-width: 1000px) {
  main {
    display: block;
    position: relative;
    height: 100dvh;
    min-height: 560px;
    padding: 0;
    overflow: hidden;
  }

  #planet {
    position: absolute;
    z-index: 0;
    width: 100%;
    height: 100%;
    margin: 0;
    background: radial-gradient(ellipse at 50% 44%, #1c2350, #10142f 45%, var(--night));
  }

  /* The title has a panel's backing, since a bright ring may pass behind it. */
  .masthead {
    position: absolute;
    z-index: 1;
    top: 0.6rem;
    left: 1rem;
    gap: 0.5rem;
    height: 2.8rem;
    padding: 0 0.3rem 0 1rem;
    border: 1px solid var(--line);
    border-radius: 16px;
    background: var(--panel);
  }

  .masthead h1 { margin-right: 0.5rem }
  .first-steps { position: absolute; top: 1.4rem; right: 330px; left: 400px }
  .rail { position: absolute; width: 300px; overflow-y: auto; scrollbar-width: thin }
  .left-rail { top: 3.9rem; left: 1rem; max-height: calc(100% - 4.9rem) }
  .right-rail { top: 1rem; right: 1rem; max-height: calc(100% - 2rem) }

  dialog[aria-label="Worlds"] { width: 56rem; max-width: none }

  /* A notice may stay, so it's no wider than a rail, and keeps off the dock. */
  .toasts { max-width: 300px }

  .dock {
    position: absolute;
    bottom: 1rem;
    left: 50%;
    width: min(640px, 100% - 660px);
    translate: -50%;
  }
}
