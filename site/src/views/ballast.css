.ballasts { container-type: inline-size; display: grid; gap: 0.2rem; }
h3 { margin: 0 0 0.1rem; font: 0.7rem var(--font-sans); letter-spacing: 0.06em; text-transform: uppercase; color: var(--muted-foreground); }

button {
  display: grid;
  grid-template-columns: 3rem 2.8rem 1fr;
  align-items: center;
  gap: 0.1rem 0.3rem;
  padding: 0.35rem 0.6rem;
  border: 1px solid var(--border);
  border-radius: var(--radius);
  text-align: start;
}
button:hover { background: #ffffff0d; }
button[aria-pressed="true"] { border-color: var(--brass); background: #f2b04a1f; }
small { color: var(--muted-foreground); white-space: nowrap; }

.strip { width: 100%; height: 0.8rem; overflow: visible; background: #352b38; }
.divider { stroke: #fff; stroke-width: 0.6; }
.cut { stroke: #19121b; stroke-width: 0.4; }
.cursor { fill: #fff; stroke: #19121b; stroke-width: 0.4; paint-order: stroke; }

@container (max-width: 14rem) {
  button { grid-template-columns: 1fr auto; }
  .strip { grid-column: 1 / -1; height: 0.5rem; }
}

/* The look gives a chosen button the theme's own text color, which needs its background too. */
@media (forced-colors: active) {
  button[aria-pressed="true"] { border-color: Highlight; background: Highlight; }
  small { color: inherit; }
  .divider { stroke: currentColor; }
}
