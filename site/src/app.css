.game { display: grid; grid-template: auto minmax(0, 1fr) / minmax(0, 1fr); height: 100dvh; }

/* The map is never under 220 pixels wide. The panel narrows for that, and then the page scrolls. */
main {
  --least-map-height: calc(220px * var(--map-height-per-width) + 0.1px);
  display: grid;
  grid-template: 1fr / minmax(220px, 1fr) minmax(0, 21rem);
}
.stage { display: grid; grid-template: 1fr auto / minmax(0, 1fr); }
.viewport { container-type: size; position: relative; min-height: var(--least-map-height); overflow: hidden; }
.viewport:has(:global([role="alert"])) { min-height: max(var(--least-map-height), 8.75rem); }

/* The panel goes under the map on an upright screen, or where there's no room beside it. On a short
   screen the map gives way, so that the controls stay in view. panel.css has the same condition. */
@media (max-width: 66rem) and (orientation: portrait), (width < calc(220px + 16rem)) {
  main { grid-template: minmax(max(9rem, var(--least-map-height)), min(80vw, 55dvh)) max-content auto / minmax(0, 1fr); align-content: start; }
  .stage { display: contents; }
}

/* The map's zoom buttons go in the one corner that never has a chamber. */
.viewport :global(:has(> button[aria-label="Zoom in"])) { right: auto; left: 0.5rem; }

/* They don't grow with large text where they would then hide much of the map. */
@container (height < 12rem) {
  .viewport :global(:has(> button[aria-label="Zoom in"])) { zoom: min(1, 16px / 1rem); }
}

/* A Zoom is in shares of the box round the map, so that box mustn't stretch across a wide frame. */
.viewport :global(:has(> .map)) { width: fit-content; margin-inline: auto; }

/* A toast lies over the map, since its usual corner has the Shove button on a phone. */
.game :global(.toasts) { --toasts-inset: min(5.8rem, 100dvh - 4rem) auto auto 0.4rem; width: fit-content; }
@media (orientation: landscape) and (width >= calc(220px + 16rem)) {
  .game :global(.toasts) { --toasts-inset: 3rem min(21.4rem, 100% - 220px) auto auto; }
}
