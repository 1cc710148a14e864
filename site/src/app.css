/* The page's layout, and the sizes at which it changes in every sheet.

   A media query can't use a variable or another query, so these are written out wherever they're
   needed. small_screens.tests checks that the copies of the first agree. test/windows.mjs has all
   the widths and 32rem, and looks for faults beside each, so change them there too.

   Widths
   220px + 16rem  The least map, and the narrowest panel that may be beside it. The panel goes under
                  the map in less than that, and on an upright screen up to 66rem. panel.css repeats
                  that whole condition, and top_bar.css and the toast below have variants of it.
   66rem          This takes in an upright tablet, which is up to 1024 pixels wide. The tally and the
                  notice get smaller here too (score.css).
   50rem          The top bar gets smaller, and takes two rows if the screen is upright (top_bar.css).
   42rem          This is twice the panel, so a notice beside the panel is now the narrower of the
                  two, and a win has to wrap (score.css).
   18.25rem       Only large text makes a phone this narrow. A win wraps here too, and the top bar
                  takes as many rows as it needs (score.css, top_bar.css). Without that, a win
                  scrolls sideways from about 15.5rem down, so this has some room to spare.
   15rem          This is twice the ballasts' least width, so the dial would be the narrower of the
                  two, and they stop sharing a row (panel.css).

   Heights
   32rem          The dial goes beside the ballasts, as on a phone that's on its side (panel.css).
   21rem          The top bar and the notice give their padding to the map (top_bar.css, score.css). */
.game {
  --least-map-width: 220px;
  --panel-width: 21rem;
  display: grid;
  grid-template: auto minmax(0, 1fr) / minmax(0, 1fr);
  height: 100dvh;
}

/* The map is never under its least width. The panel narrows for that, and then the page scrolls. */
main {
  --least-map-height: calc(var(--least-map-width) * var(--map-height-per-width) + 0.1px);
  display: grid;
  grid-template: 1fr / minmax(var(--least-map-width), 1fr) minmax(0, var(--panel-width));
}
.stage { display: grid; grid-template: 1fr auto / minmax(0, 1fr); }
.viewport { container-type: size; position: relative; min-height: var(--least-map-height); overflow: hidden; }
.viewport:has(:global([role="alert"])) { min-height: max(var(--least-map-height), 8.75rem); }

/* The panel goes under the map on an upright screen, or where there's no room beside it. On a short
   screen the map gives way, so that the controls stay in view. */
@media (max-width: 66rem) and (orientation: portrait), (width < calc(220px + 16rem)) {
  main { grid-template: minmax(max(9rem, var(--least-map-height)), min(80vw, 55dvh)) max-content auto / minmax(0, 1fr); align-content: start; }
  .stage { display: contents; }
  main :global(.panel) { overflow-y: visible; border-top: 1px solid var(--border); border-left: 0; }

  /* The report and the list run on below the screen, and take no room from the map. */
  main :global(.findings) { height: 0; }
}

/* The map's zoom buttons go in the one corner that never has a chamber. */
.viewport :global(:has(> button[aria-label="Zoom in"])) { right: auto; left: 0.5rem; }

/* They don't grow with large text where they would then hide much of the map. */
@container (height < 12rem) {
  .viewport :global(:has(> button[aria-label="Zoom in"])) { zoom: min(1, 16px / 1rem); }
}

/* A Zoom is in shares of the box round the map, so that box mustn't stretch across a wide frame. */
.viewport :global(:has(> .map)) { width: fit-content; margin-inline: auto; }

/* A toast lies over the map, since its usual corner has the Shove button on a phone. In a wide
   window, it goes at the map's top right. */
.game :global(.toasts) { --toasts-inset: min(5.8rem, 100dvh - 4rem) auto auto 0.4rem; width: fit-content; }
@media (orientation: landscape) and (width >= calc(220px + 16rem)) {
  .game :global(.toasts) { --toasts-inset: 3rem min(var(--panel-width) + 0.4rem, 100% - var(--least-map-width)) auto auto; }
}
