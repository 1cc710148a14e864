.game { display: grid; grid-template: auto minmax(0, 1fr) / minmax(0, 1fr); height: 100dvh; }
main { display: grid; grid-template: minmax(0, 1fr) / minmax(0, 1fr) 21rem; }
.stage { display: grid; grid-template: minmax(0, 1fr) auto / minmax(0, 1fr); }
.viewport { container-type: size; position: relative; overflow: hidden; }

/* On a short screen the map gives way, so that the controls stay in view under it. */
@media (max-width: 66rem) and (orientation: portrait) {
  main { grid-template: minmax(9rem, min(80vw, 55dvh)) max-content auto / minmax(0, 1fr); align-content: start; }
  .stage { display: contents; }
}

/* The map's zoom buttons go in the one corner that never has a chamber. */
.viewport :global(:has(> button[aria-label="Zoom in"])) { right: auto; left: 0.5rem; }

/* A Zoom is in shares of the box round the map, so that box mustn't stretch across a wide frame. */
.viewport :global(:has(> .map)) { width: fit-content; margin-inline: auto; }

/* A toast lies over the map, since its usual corner has the Shove button on a phone. */
.game :global(.toasts) { --toasts-inset: 5.8rem auto auto 0.4rem; width: fit-content; }
@media (orientation: landscape) {
  .game :global(.toasts) { --toasts-inset: 3rem 21.4rem auto auto; }
}
