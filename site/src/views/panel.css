.panel { display: flex; flex-direction: column; gap: 0.8rem; padding: 0.9rem 1.1rem; overflow-y: auto; border-left: 1px solid var(--border); }
.settings { display: grid; gap: 0.4rem; }
.launcher { display: flex; flex: none; flex-wrap: wrap; gap: 0.8rem; }
.shove { flex: 1; min-height: 3rem; font-size: 1.15rem; font-weight: 700; }
.segmented [aria-pressed="true"] { box-shadow: inset 0 0 0 1px var(--brass); font-weight: 700; }

/* The ballasts and the known ranges are both a heading over buttons, of which one may be chosen. */
.panel :global(h3) { font: 0.7rem var(--font-sans); letter-spacing: 0.06em; text-transform: uppercase; color: var(--muted-foreground); }
.panel :global(.choice) { display: grid; align-items: center; border-radius: var(--radius); text-align: start; }
.panel :global(.choice:hover) { background: #ffffff0d; }
.panel :global(.choice:is([aria-pressed="true"], [aria-current="true"])) { border-color: var(--brass); background: #f2b04a1f; }

/* The look gives a chosen button the theme's own text color, which needs its background too. */
@media (forced-colors: active) {
  .panel :global(.choice:is([aria-pressed="true"], [aria-current="true"])) { border-color: Highlight; background: Highlight; }
}

/* The report and the list scroll under the controls, wherever there's room for that. */
.findings { flex: 1 0 9rem; margin: 0 -1.1rem -0.9rem; padding: 0 1.1rem 0.3rem; overflow-y: auto; }

/* The panel is compact under the map, and in a short window. app.css explains these sizes. */
@media (max-width: 66rem) and (orientation: portrait), (width < calc(220px + 16rem)), (max-height: 32rem) {
  .panel { gap: 0.6rem; padding: 0.5rem 0.7rem; }
  .settings { grid-template-columns: minmax(0, 20rem) minmax(7.5rem, 1fr); align-items: end; }
  .findings { flex: initial; margin: 0; padding: 0; overflow-y: visible; }
}

@media (width < 15rem) {
  .settings { grid-template-columns: minmax(0, 1fr); }
}
