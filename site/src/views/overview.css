figure { display: grid; gap: 0.3rem; justify-items: center; margin: 0 }
figcaption { font-size: 0.8rem }

svg {
  width: clamp(130px, 100dvh - 550px, 230px);
  border-radius: 50%;
  box-shadow: 0 0 0 3px rgb(20 25 54), 0 0 0 4px var(--line);
}

polygon { stroke: rgb(20 25 54 / 0.3); stroke-width: 0.5; cursor: pointer; transition: fill 0.5s }
polyline, circle, rect { fill: none; stroke-linecap: round; stroke-linejoin: round; pointer-events: none }
.casing { stroke: #1b1836; stroke-width: 5.5 }
.trail { stroke: var(--gold); stroke-width: 2.5 }
.camp { fill: #e2533f; stroke: white; stroke-width: 1.5 }
.meeting { stroke: #ff7ac8; stroke-width: 4 }
.gaze { stroke: white; stroke-width: 1.5; stroke-dasharray: 3 3 }

/* As on the planet, the Larks' line is dashed, and the Herons' is solid and shows from under it. */
.pair { display: grid; grid-template-columns: 1fr 1fr; gap: 0.75rem; padding: 4px }
.pair svg { width: 100%; max-width: 220px }
.pair .larks polyline { stroke-dasharray: 5 9 }
.pair .casing { stroke-width: 7.5 }
.pair .trail { stroke-width: 4 }
.pair .larks .camp { r: 7px }
.herons .trail { stroke: var(--heron) }
.herons .camp { fill: #2f7fd1 }

@media (max-width: 999px) { svg { width: 220px } }
